import ./span { Second }

const window = Span { from: 10, to: 50 }

fn entry(from: Second, to: Second, activity: Activity) -> Entry {
  Entry { span: Span { from, to }, activity }
}

fn missed(from: Second, to: Second, activity: Activity) -> Gap {
  Gap { span: Span { from, to }, cause: :missed(activity) }
}

expect of(window, []) == Account { covered: 0, gaps: [missed(10, 50, :not_running)] }
expect of(window, [entry(0, 99, :capturing)]) == Account { covered: 40, gaps: [] }

test "a later entry replaces a cause, but never a capture" {
  entries = [entry(15, 99, :interrupted), entry(15, 30, :capturing), entry(25, 40, :stopped(15))]
  expect of(window, entries) == Account {
    covered: 15,
    gaps: [
      missed(10, 15, :not_running),
      missed(30, 40, :stopped(15)),
      missed(40, 50, :interrupted),
    ],
  }
}

test "a crash while closing keeps its closing time, unless that's captured after all" {
  (later, crash) =
    (each(Activity.closing, :killed_while_closing, :stalled), Activity.crashed_while_closing(6))
  entries = [entry(10, 50, crash), entry(15, 50, later), entry(40, 50, :capturing)]
  expect of(window, entries) == Account { covered: 10, gaps: [missed(10, 40, crash)] }
}

test "a second that was captured twice, after the clock was set back, counts once" {
  expect of(window, [entry(10, 30, :capturing), entry(20, 35, :capturing)]).covered == 25
}

test "a mark only spoils what was captured, and hides no other cause" {
  entries = [entry(0, 20, :capturing), entry(20, 25, :stalled), entry(25, 99, :capturing)]
  expect of(window, entries, [Occurrence { span: Span { from: 5, to: 30 }, reason: "dew" }])
    == Account {
      covered: 20,
      gaps: [
        Gap { span: Span { from: 10, to: 20 }, cause: :spoiled("dew") },
        missed(20, 25, :stalled),
        Gap { span: Span { from: 25, to: 30 }, cause: :spoiled("dew") },
      ],
    }
}

type Early = Int where 0 <= it <= 60
type Short = Int where 1 <= it <= 10

test "each second gets the cause that a plain search finds" (
  drawn: List<(Early, Early, Early)>,
  spoiled: List<(Early, Short, Bool)>,
) {
  kinds: List<Activity> = [:capturing, :closing, :stalled, :stopped(2), :stopped(15)]
  entries = drawn.map(((a, b, kind)) => entry(min(a, b), max(a, b), kinds[kind % kinds.size]))
  marks = spoiled.map(((from, length, is_dew)) => Occurrence {
    span: Span { from, to: from + length },
    reason: if is_dew { "dew" } else { "cloud" },
  })

  account = of(window, entries, marks)

  for second in 10..50 {
    said = entries.filter(one => one.span.from <= second < one.span.to).map(one => one.activity)
    found = account.gaps.filter(gap => gap.span.has(second)).map(gap => gap.cause)
    if said.has(:capturing) {
      marked = marks.filter(mark => mark.span.from <= second < mark.span.to)
      expect found == marked.last_items(1).map(mark => Cause.spoiled(mark.reason))
    } else {
      seen = said.filter(activity => activity is not :stopped(_))
      expect found == [:missed(seen.last() else said.last() else :not_running)]
    }
  }

  for i in 1..account.gaps.size {
    (before, after) = (account.gaps[i - 1], account.gaps[i])
    expect before.span.to < after.span.from or before.cause != after.cause
  }
}

// These are what a run writes about time that it didn't watch, which a wrong clock can put
// anywhere.
test "a cause that was seen is never lost to a record of unwatched time" (
  earlier: List<(Early, Early, Activity)>,
  later: List<(Early, Early, Early)>,
) {
  kinds: List<Activity> = [:interrupted, :stopped(15), :clock_jumped]
  before = earlier.map(((a, b, activity)) => entry(min(a, b), max(a, b), activity))
  added = later.map(((a, b, kind)) => entry(min(a, b), max(a, b), kinds[kind % kinds.size]))

  after = of(window, before + added)
  for gap in of(window, before).gaps {
    if gap.cause is not :missed(:interrupted | :stopped(_) | :clock_jumped | :not_running) {
      expect after.gaps.has(gap)
    }
  }
}
