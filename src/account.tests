import ./span { Second }

const window = Span { from: 10, to: 50 }

fn entry(from: Second, to: Second, activity: Activity) -> Entry {
  Entry { span: Span { from, to }, activity }
}

expect of(window, []) == Account { covered: 0, gaps: [entry(10, 50, :not_running)] }
expect of(window, [entry(0, 99, :capturing)]) == Account { covered: 40, gaps: [] }

test "a later entry replaces a cause, but never a capture" {
  entries = [entry(15, 99, :interrupted), entry(15, 30, :capturing), entry(25, 40, :stopped(15))]
  expect of(window, entries) == Account {
    covered: 15,
    gaps: [entry(10, 15, :not_running), entry(30, 40, :stopped(15)), entry(40, 50, :interrupted)],
  }
}

test "a second that was captured twice, after the clock was set back, counts once" {
  expect of(window, [entry(10, 30, :capturing), entry(20, 35, :capturing)]).covered == 25
}

type Early = Int where 0 <= it <= 60

test "each second gets the cause that a plain search finds" (drawn: List<(Early, Early, Early)>) {
  kinds: List<Activity> = [:capturing, :closing, :stalled, :stopped(2), :stopped(15)]
  entries = drawn.map(((a, b, kind)) => entry(min(a, b), max(a, b), kinds[kind % kinds.size]))
  account = of(window, entries)

  for second in 10..50 {
    said = entries.filter(one => one.span.from <= second < one.span.to).map(one => one.activity)
    found = account.gaps.filter(gap => gap.span.has(second)).map(gap => gap.activity)
    if said.has(:capturing) {
      expect found.is_empty()
    } else {
      seen = said.filter(activity => activity is not :stopped(_))
      expect found == [seen.last() else said.last() else :not_running]
    }
  }

  for i in 1..account.gaps.size {
    (before, after) = (account.gaps[i - 1], account.gaps[i])
    expect before.span.to < after.span.from or before.activity != after.activity
  }
}

// These are what a run writes about time that it didn't watch, which a wrong clock can put
// anywhere.
test "a cause that was seen is never lost to a record of unwatched time" (
  earlier: List<(Early, Early, Activity)>,
  later: List<(Early, Early, Early)>,
) {
  kinds: List<Activity> = [:interrupted, :stopped(15), :clock_jumped]
  before = earlier.map(((a, b, activity)) => entry(min(a, b), max(a, b), activity))
  added = later.map(((a, b, kind)) => entry(min(a, b), max(a, b), kinds[kind % kinds.size]))

  after = of(window, before + added)
  for gap in of(window, before).gaps {
    if gap.activity is not :interrupted | :stopped(_) | :clock_jumped | :not_running {
      expect after.gaps.has(gap)
    }
  }
}
