import ./helpers { date }

fn due_on_9_january(file_names: [Text]) -> List<Text> {
  due(file_names, date("2027-01-09")).map(night => "{night}")
}

test "a new station has no reports due" {
  expect due_on_9_january(["lock", "notes.jsonl"]).is_empty()
  expect due_on_9_january(["2027-01-10.jsonl"]).is_empty()
}

test "nights without a report are made up, with or without a journal" {
  expect due_on_9_january(["2027-01-06.jsonl", "2027-01-07.txt"])
    == ["2027-01-06", "2027-01-08", "2027-01-09"]
  expect due_on_9_january(["2027-01-06.jsonl", "2027-01-07.txt", "2027-01-09.txt"])
    == ["2027-01-06", "2027-01-08"]
}

expect due_on_9_january(["1969-12-31.jsonl"]).size == 31

type Day = Int where 1 <= it <= 12

fn named(day: Day, ending: Str) -> Text { "2027-01-{day.zero_pad(2)}{ending}" }

test "the last night that was recorded is always reported again" (
  journals: List<Day>,
  reports: List<Day>,
) {
  names = journals.map(day => named(day, ".jsonl")) + reports.map(day => named(day, ".txt"))
  if journals.filter(day => day <= 9).max() is some(last) {
    expect due_on_9_january(names).has(named(last, ""))
  }
}
