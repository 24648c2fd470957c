import ./activity { Activity }
import ./period { Occurrence, Period, parse_dated }
import ./helpers { at, between, date, gaps_in, station_at }
import ./station { Watch }

fn greenwich() -> Station { station_at(51.48, 0.0, "Europe/London") }

// Takes UTC times on the morning that the clocks go back.
fn span(from: Str, to: Str) -> Span { between("2027-10-31T{from}Z", "2027-10-31T{to}Z") }

fn entry(from: Str, to: Str, activity: Activity) -> Entry {
  Entry { span: span(from, to), activity }
}

fn report_on(
  entries: [Entry],
  damaged_lines: Int = 0,
  now: Second? = none,
  spoiled: [Period] = [],
) -> Text {
  night = date("2027-10-30")
  blackout = Occurrence { span: span("00:30:00", "01:30:00"), reason: "floodlights" }
  planned = Plan { night, window: span("00:00:00", "04:00:00"), blackouts: [blackout] }
  site = Station { ..greenwich(), spoiled: copy spoiled }
  write(site, night, Journal { plan: planned, entries: copy entries, damaged_lines }, now)
}

test "a report has the coverage, the totals by cause, and each gap" {
  entries = [
    entry("00:00:00", "00:29:00", :capturing),
    entry("00:29:00", "00:30:00", :closing),
    entry("01:00:00", "02:00:00", :awaiting_restart(:exited(3))),
    entry("02:00:00", "03:59:00", :capturing),
    entry("03:59:00", "04:00:00", :closing),
  ]
  expect report_on(entries, damaged_lines: 1) == """
    Night of 2027-10-30: dark from 01:00:00 BST to 04:00:00 GMT (4h 00m 00s)
    Covered: 2h 28m 00s (61.6% of the window, 82.2% of the time outside blackouts)
    Missed: 1h 32m 00s in 4 gaps
       1h 00m 00s  blackout (floodlights)
          30m 00s  the command exited with code 3; waiting to restart
           2m 00s  time kept for closing files

    Gaps:
      01:29:00 BST to 01:30:00 BST       1m 00s  time kept for closing files
      01:30:00 BST to 01:30:00 GMT   1h 00m 00s  blackout (floodlights)
      01:30:00 GMT to 02:00:00 GMT      30m 00s  the command exited with code 3; waiting to restart
      03:59:00 GMT to 04:00:00 GMT       1m 00s  time kept for closing files

    1 line of the journal couldn't be read.

    """
}

test "a night that's under way doesn't blame whiledark for what it hasn't written yet" {
  entries = [entry("00:00:00", "04:00:00", :interrupted), entry("00:00:00", "02:00:00", :capturing)]
  report = report_on(entries, now: at("2027-10-31T02:01:00Z"))
  expect report.ends_with(
    "Gaps:\n  02:00:00 GMT to 04:00:00 GMT   2h 00m 00s  still to come, or not recorded yet\n"
  )
}

fn starts_and_causes(report: Str) -> List<Text> {
  gaps_in(report).map(gap => "{gap.from} {gap.cause}")
}

// This station's commands are silent after ten minutes.
fn gaps_with_watch(entries: [Entry], now: Str) -> List<Text> {
  site = Station { ..greenwich(), watch: Watch { folder: "frames", silence: 600 } }
  night = date("2027-10-30")
  planned = Plan { night, window: span("02:00:00", "04:00:00") }
  recorded = Journal {
    plan: planned,
    entries: [entry("02:00:00", "04:00:00", :interrupted)] + entries,
  }

  starts_and_causes(write(site, night, recorded, at("2027-10-31T{now}Z")))
}

const to_come = Activity.not_yet_known.describe()
const lost = Activity.interrupted.describe()

test "time that awaits a sign is still to come, for as long as it can wait" {
  entries = [entry("02:00:00", "02:30:00", :capturing)]
  expect gaps_with_watch(entries, "02:41:10") == ["02:30:00 {to_come}"]
  expect gaps_with_watch(entries, "02:41:11") == ["02:30:00 {lost}", "02:30:01 {to_come}"]
  expect gaps_with_watch(entries, "04:01:10") == ["02:30:00 {lost}"]
}

test "the wait for a sign hides no cause that's known, and outlasts a sleep" {
  entries = [
    entry("02:00:00", "02:01:00", :awaiting_restart(:silent)),
    entry("02:03:00", "03:00:00", :clock_jumped),
  ]
  expect gaps_with_watch(entries, "03:03:00") == [
    "02:00:00 the command wrote nothing; waiting to restart",
    "02:01:00 {to_come}",
    "02:03:00 {Activity.clock_jumped.describe()}",
    "03:00:00 {to_come}",
  ]
}

test "what was lost before whiledark last started awaits no sign" {
  entries = [entry("02:00:00", "02:30:00", :capturing), entry("02:33:00", "04:00:00", :interrupted)]
  expect gaps_with_watch(entries, "02:36:00") == ["02:30:00 {lost}", "02:33:00 {to_come}"]
}

// Takes what the local clock shows on that morning.
fn period(from: Str, to: Str, reason: Str) -> Period {
  Period { times: parse_dated("2027-10-31 {from}", "2027-10-31 {to}"), reason }
}

test "a night that's all spoiled keeps its blackout, its crash and what's still to come" {
  entries = [
    entry("00:00:00", "00:29:00", :capturing),
    entry("00:29:00", "00:30:00", :closing),
    entry("01:30:00", "02:00:00", :awaiting_restart(:exited(3))),
    entry("02:00:00", "03:00:00", :capturing),
  ]
  spoiled = [period("00:00", "12:00", "cloud")]
  expect starts_and_causes(report_on(entries, now: at("2027-10-31T03:00:30Z"), spoiled: spoiled))
    == [
      "01:00:00 spoiled (cloud)",
      "01:29:00 time kept for closing files",
      "01:30:00 blackout (floodlights)",
      "01:30:00 the command exited with code 3; waiting to restart",
      "02:00:00 spoiled (cloud)",
      "03:00:00 {to_come}",
    ]
}

// Even the blackout was captured, as if it had only been added later.
fn report_all_captured(spoiled: [Period]) -> Text {
  report_on([entry("00:00:00", "04:00:00", :capturing)], spoiled: spoiled)
}

test "a spoiled period holds twice in the repeated hour, even under a blackout that was captured" {
  expect report_all_captured([period("01:10", "01:20", " ")]) == """
    Night of 2027-10-30: dark from 01:00:00 BST to 04:00:00 GMT (4h 00m 00s)
    Covered: 3h 40m 00s (91.6% of the window)
    Missed: 20m 00s in 2 gaps
          20m 00s  spoiled

    Gaps:
      01:10:00 BST to 01:20:00 BST      10m 00s  spoiled
      01:10:00 GMT to 01:20:00 GMT      10m 00s  spoiled

    """
}

test "spoiled periods that overlap count once, under the reason of the later one" {
  report = report_all_captured([
    period("02:20", "02:30", "spider"),
    period("02:00", "02:10", "dew"),
    period("02:00", "02:45", "cloud"),
    period("02:45", "03:00", "cloud"),
  ])
  expect report.contains("Covered: 3h 00m 00s")
  expect starts_and_causes(report)
    == ["02:00:00 spoiled (cloud)", "02:20:00 spoiled (spider)", "02:30:00 spoiled (cloud)"]
}

type Minute = Int where 0 <= it <= 240

test "spoiled periods that only touch the window change nothing" (
  drawn: List<(Minute, Minute, Activity?)>,
) {
  dusk = at("2027-10-31T00:00:00Z")
  entries = drawn.map(((a, b, activity)) => Entry {
    span: Span { from: dusk + 60 * min(a, b), to: dusk + 60 * max(a, b) },
    activity: activity else :capturing,
  })

  spoiled = [period("00:00", "01:00", "dew"), period("04:00", "05:00", "dew")]
  expect report_on(entries, spoiled: spoiled) == report_on(entries)
}

test "any journal can be reported" (
  recorded: Journal,
  now: Second?,
  watch: Watch?,
  spoiled: List<Period>,
) {
  expect write(Station { ..greenwich(), watch, spoiled }, date("2027-10-30"), recorded, now)
    .starts_with("Night of ")
}

test "the latest night changes at dusk" {
  expect latest_night(greenwich(), at("2027-03-01T09:00:00Z")) == date("2027-02-28")
  expect latest_night(greenwich(), at("2027-03-01T18:51:58Z")) == date("2027-02-28")
  expect latest_night(greenwich(), at("2027-03-01T18:51:59Z")) == date("2027-03-01")
}

expect percent(86_399, 86_400) == "99.9%"
