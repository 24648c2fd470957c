import ./helpers { date }
import ./period { Occurrence }
import ./span { Span }

const timing = Timing { shortest_run: 100, closing: 10 }

fn dark_with(blackouts: [(Second, Second)]) -> Plan {
  Plan {
    night: date("1969-12-31"),
    window: Span { from: 1000, to: 2000 },
    blackouts: blackouts.map(((from, to)) => Occurrence { span: Span { from, to }, reason: "" }),
  }
}

test "a night from dusk to dawn" {
  plan = dark_with([])
  expect decide(plan, timing, 999) == :wait(:daylight)
  expect decide(plan, timing, 1000) == :start(1990)
  expect decide(plan, timing, 1890) == :start(1990)
  expect decide(plan, timing, 1891) == :wait(:too_little_left)
  expect decide(plan, timing, 1990) == :wait(:closing_time)
  expect decide(plan, timing, 2000) == :wait(:daylight)
  expect not must_stop(plan, timing, 1989) and must_stop(plan, timing, 1990)
}

test "blackouts may overlap, touch, be empty or come in any order" {
  plan = dark_with([(1600, 1700), (1100, 1100), (1400, 1500), (1300, 1450), (1500, 1550)])
  expect decide(plan, timing, 1000) == :start(1290)
  expect decide(plan, timing, each(1300, 1450, 1500, 1549, 1699)) == :wait(:blackout)
  expect decide(plan, timing, 1550) == :wait(:too_little_left)
  expect decide(plan, timing, 1700) == :start(1990)
}

test "a clock that's set back into a blackout or daylight stops the capture" {
  expect must_stop(dark_with([(1300, 1400)]), timing, each(0, 999, 1295, 1350))
}

test "the pause doubles up to five minutes, and starts over after a steady run" {
  var pauses: List<Seconds> = [next_pause(none, 0)]
  for i in 0..7 { pauses.push(next_pause(pauses[i], 59)) }
  expect pauses == [5, 10, 20, 40, 80, 160, 300, 300]
  expect next_pause(300, 60) == 5
}
