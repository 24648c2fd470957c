test "entries read back as they were written" (entries: List<Entry>) {
  expect decode(encode(entries.map(entry => Record.entry(entry)))) == Journal { entries }
}

test "the last plan counts" (first: Plan, second: Plan) {
  expect decode(encode([:plan(first), :plan(second)])) == Journal { plan: second }
}

test "a line that's cut short is never taken for a whole one" (torn: Entry, next: Entry, at: u8) {
  line = json.encode(Record.entry(torn))
  kept = line.bytes[..1 + Int(at) % (line.size - 1)]
  expect decode(concat([kept, "\n", encode([:entry(next)])]))
    == Journal { entries: [next], damaged_lines: 1 }
}

test "impossible times count as damage" {
  line = each(
    `{"entry":{"span":{"from":9,"to":1},"activity":"capturing"}}`,
    `{"entry":{"span":{"from":0,"to":9223372036854775807},"activity":"capturing"}}`,
    `{"plan":{"night":"1970-01-01","window":{"from":0,"to":300000000000}}}`,
  )
  expect decode(line) == Journal { damaged_lines: 1 }
}

test "the format on disk" {
  lines = """
    \{"plan":\{"night":"1970-01-01","window":\{"from":5,"to":9},"blackouts":[]}}
    \{"entry":\{"span":\{"from":5,"to":9},"activity":"capturing"}}

    """
  recorded = decode(lines)
  expect encode([:plan(recorded.plan else panic("no plan")), :entry(recorded.entries[0])]) == lines
}
