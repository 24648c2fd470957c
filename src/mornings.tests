import ./helpers { date }

fn due_on_9_january(file_names: [Text]) -> List<Text> {
  due(file_names, date("2027-01-09")).map(night => "{night}")
}

test "a new station has no reports due" {
  expect due_on_9_january(["lock", "notes.jsonl"]).is_empty()
  expect due_on_9_january(["2027-01-10.jsonl"]).is_empty()
}

test "nights without a report are made up, with or without a journal" {
  expect due_on_9_january(["2027-01-06.jsonl", "2027-01-07.txt", "2027-01-09.txt"])
    == ["2027-01-06", "2027-01-08", "2027-01-09"]
}

expect due_on_9_january(["1969-12-31.jsonl"]).size == 31
