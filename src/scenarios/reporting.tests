// What `report` prints from a given journal.
import server/scenarios { CommandResult, run_command, write_file }
import ../helpers { on_night_of }
import ../main { with_settings }
import ./machine { dew, greenwich, install_zone }

with scenarios

// A journal has seconds since 1970. This takes UTC times on the night of 10 November 2026.
fn span_json(from: Str, to: Str) -> Text {
  "\{\"from\":{on_night_of("2026-11-10", from)},\"to\":{on_night_of("2026-11-10", to)}}"
}

expect span_json("17:35:00", "05:53:00") == `{"from":1794332100,"to":1794376380}`

fn plan_record(blackouts: Str = "") -> Text {
  window = span_json("17:35:00", "05:53:00")
  "\{\"plan\":\{\"night\":\"2026-11-10\",\"window\":{window},\"blackouts\":[{blackouts}]}}"
}

fn porch_light() -> Text {
  "\{\"span\":{span_json("23:00:00", "23:30:00")},\"reason\":\"porch light\"}"
}

fn entry_record(from: Str, to: Str, activity: Str) -> Text {
  "\{\"entry\":\{\"span\":{span_json(from, to)},\"activity\":{activity}}}"
}

fn flawless_night() -> List<Text> {
  [
    plan_record(),
    entry_record("17:35:00", "05:52:00", `"capturing"`),
    entry_record("05:52:00", "05:53:00", `"closing"`),
  ]
}

const flawless_report = """
  Night of 2026-11-10: dark from 17:35:00 UTC to 05:53:00 UTC (12h 18m 00s)
  Covered: 12h 17m 00s (99.8% of the window)
  Missed: 1m 00s in 1 gap
         1m 00s  time kept for closing files

  Gaps:
    05:52:00 UTC to 05:53:00 UTC       1m 00s  time kept for closing files

  """

// Expects a journal of these records to give `report`. `torn_line` follows them, with no line end.
fn expect_report(
  more_settings: Str,
  records: [Text],
  report: Str,
  zone_name: Str = "UTC",
  torn_line: Str = "",
) {
  with_settings("{greenwich}, \"time_zone\": \"{zone_name}\"{more_settings}", () => {
    install_zone(zone_name)
    write_file("cam/nights/2026-11-10.jsonl", records.join("\n") + "\n" + torn_line)
    expect run_command("report cam --night 2026-11-10") == CommandResult { stdout: report }
  })
}

test "a night on which whiledark never ran is one gap" {
  with_settings(greenwich, () => {
    expect run_command("report cam") == run_command("report cam --night 2027-02-28")
    expect run_command("report cam").stdout.lines()[1..3]
      == ["Covered: 0s (0.0% of the window)", "Missed: 10h 43m 32s in 1 gap"]
    expect run_command("report cam").stdout.ends_with("whiledark wasn't running\n")
  })
}

test "the report of a crash whose leftovers took over a minute to go" {
  records: List<Text> = [
    plan_record(),
    entry_record("17:35:00", "05:53:00", `"interrupted"`),
    entry_record("17:35:00", "22:00:00", `"capturing"`),
    entry_record("22:00:00", "22:01:25", `{"awaiting_restart":{"exited":1}}`),
    entry_record("22:01:25", "05:51:40", `"capturing"`),
    entry_record("05:51:40", "05:53:00", `"closing"`),
  ]

  report = """
    Night of 2026-11-10: dark from 17:35:00 UTC to 05:53:00 UTC (12h 18m 00s)
    Covered: 12h 15m 15s (99.6% of the window)
    Missed: 2m 45s in 2 gaps
           1m 25s  the command exited with code 1; waiting to restart
           1m 20s  time kept for closing files

    Gaps:
      22:00:00 UTC to 22:01:25 UTC       1m 25s  the command exited with code 1; waiting to restart
      05:51:40 UTC to 05:53:00 UTC       1m 20s  time kept for closing files

    """
  expect_report(`, "closing_seconds": 80`, records, report)
}

test "the report of a crash just before closing" {
  records: List<Text> = [
    plan_record(),
    entry_record("17:35:00", "05:53:00", `"interrupted"`),
    entry_record("17:35:00", "05:51:20", `"capturing"`),
    entry_record("05:51:20", "05:53:00", `{"too_late_to_restart":{"exited":3}}`),
  ]

  report = """
    Night of 2026-11-10: dark from 17:35:00 UTC to 05:53:00 UTC (12h 18m 00s)
    Covered: 12h 16m 20s (99.7% of the window)
    Missed: 1m 40s in 1 gap
           1m 40s  the command exited with code 3; too little time left to restart

    Gaps:
      05:51:20 UTC to 05:53:00 UTC       1m 40s  the command exited with code 3; too little time left to restart

    """
  expect_report("", records, report)
}

test "the report of a night on which stet-exec was killed" {
  records: List<Text> = [
    plan_record(porch_light()),
    entry_record("17:35:00", "05:53:00", `"interrupted"`),
    entry_record("17:35:00", "22:00:00", `"capturing"`),
    entry_record("22:00:00", "22:00:25", `{"awaiting_restart":{"killed":9}}`),
    entry_record("22:00:25", "22:59:00", `"capturing"`),
    entry_record("22:59:00", "23:00:00", `"closing"`),
    entry_record("23:00:00", "23:30:00", `{"blackout":""}`),
    entry_record("23:30:00", "05:52:00", `"capturing"`),
    entry_record("05:52:00", "05:53:00", `"closing"`),
  ]

  report = """
    Night of 2026-11-10: dark from 17:35:00 UTC to 05:53:00 UTC (12h 18m 00s)
    Covered: 11h 45m 35s (95.6% of the window, 99.6% of the time outside blackouts)
    Missed: 32m 25s in 4 gaps
          30m 00s  blackout (porch light)
           2m 00s  time kept for closing files
              25s  the command was killed by SIGKILL; waiting to restart

    Gaps:
      22:00:00 UTC to 22:00:25 UTC          25s  the command was killed by SIGKILL; waiting to restart
      22:59:00 UTC to 23:00:00 UTC       1m 00s  time kept for closing files
      23:00:00 UTC to 23:30:00 UTC      30m 00s  blackout (porch light)
      05:52:00 UTC to 05:53:00 UTC       1m 00s  time kept for closing files

    """
  expect_report(
    `, "blackouts": [{"from": "23:00", "to": "23:30", "reason": "porch light"}]`,
    records,
    report,
  )
}

test "the report of an exit that waited for the disk" {
  records: List<Text> = [
    plan_record(),
    entry_record("22:00:00", "05:53:00", `"interrupted"`),
    entry_record("22:00:00", "22:01:00", `"capturing"`),
    entry_record("22:01:00", "22:10:00", `"capturing"`),
    entry_record("22:10:00", "05:53:00", `{"stopped":15}`),
  ]

  report = """
    Night of 2026-11-10: dark from 17:35:00 UTC to 05:53:00 UTC (12h 18m 00s)
    Covered: 10m 00s (1.3% of the window)
    Missed: 12h 08m 00s in 2 gaps
       7h 43m 00s  whiledark was stopped by SIGTERM
       4h 25m 00s  whiledark wasn't running

    Gaps:
      17:35:00 UTC to 22:00:00 UTC   4h 25m 00s  whiledark wasn't running
      22:10:00 UTC to 05:53:00 UTC   7h 43m 00s  whiledark was stopped by SIGTERM

    """
  expect_report("", records, report)
}

test "the report of a camera that went silent once" {
  records: List<Text> = [
    plan_record(),
    entry_record("17:35:00", "05:53:00", `"interrupted"`),
    entry_record("17:35:00", "01:10:00", `"capturing"`),
    entry_record("01:10:00", "01:12:05", `{"awaiting_restart":"silent"}`),
    entry_record("01:12:05", "05:52:00", `"capturing"`),
    entry_record("05:52:00", "05:53:00", `"closing"`),
  ]

  report = """
    Night of 2026-11-10: dark from 17:35:00 UTC to 05:53:00 UTC (12h 18m 00s)
    Covered: 12h 14m 55s (99.5% of the window)
    Missed: 3m 05s in 2 gaps
           2m 05s  the command wrote nothing; waiting to restart
           1m 00s  time kept for closing files

    Gaps:
      01:10:00 UTC to 01:12:05 UTC       2m 05s  the command wrote nothing; waiting to restart
      05:52:00 UTC to 05:53:00 UTC       1m 00s  time kept for closing files

    """
  expect_report(`, "watch": "frames"`, records, report)
}

test "the report of a camera that went silent for good" {
  records: List<Text> = [
    plan_record(porch_light()),
    entry_record("17:35:00", "05:53:00", `"interrupted"`),
    entry_record("17:35:00", "22:59:00", `"capturing"`),
    entry_record("22:59:00", "23:00:00", `"closing"`),
    entry_record("23:30:00", "23:30:35", `{"awaiting_restart":{"exited":1}}`),
    entry_record("23:30:35", "05:40:00", `"capturing"`),
    entry_record("05:40:00", "05:42:05", `{"awaiting_restart":"silent"}`),
    entry_record("05:42:05", "05:44:15", `{"awaiting_restart":"silent"}`),
    entry_record("05:44:15", "05:47:01", `{"awaiting_restart":"silent"}`),
    entry_record("05:47:01", "05:53:00", `{"too_late_to_restart":"silent"}`),
  ]

  report = """
    Night of 2026-11-10: dark from 17:35:00 UTC to 05:53:00 UTC (12h 18m 00s)
    Covered: 11h 33m 25s (93.9% of the window, 97.9% of the time outside blackouts)
    Missed: 44m 35s in 5 gaps
          30m 00s  blackout (porch light)
           7m 01s  the command wrote nothing; waiting to restart
           5m 59s  the command wrote nothing; too little time left to restart
           1m 00s  time kept for closing files
              35s  the command exited with code 1; waiting to restart

    Gaps:
      22:59:00 UTC to 23:00:00 UTC       1m 00s  time kept for closing files
      23:00:00 UTC to 23:30:00 UTC      30m 00s  blackout (porch light)
      23:30:00 UTC to 23:30:35 UTC          35s  the command exited with code 1; waiting to restart
      05:40:00 UTC to 05:47:01 UTC       7m 01s  the command wrote nothing; waiting to restart
      05:47:01 UTC to 05:53:00 UTC       5m 59s  the command wrote nothing; too little time left to restart

    """
  expect_report(`, "watch": "frames", "silence_seconds": 120`, records, report)
}

test "the report of a silence and then a power cut" {
  records: List<Text> = [
    plan_record(),
    entry_record("17:35:00", "05:53:00", `"interrupted"`),
    entry_record("17:35:00", "21:00:00", `"capturing"`),
    entry_record("21:00:00", "21:10:05", `{"awaiting_restart":"silent"}`),
    entry_record("21:10:05", "02:00:00", `"capturing"`),
    entry_record("21:05:00", "05:53:00", `"interrupted"`),
  ]

  report = """
    Night of 2026-11-10: dark from 17:35:00 UTC to 05:53:00 UTC (12h 18m 00s)
    Covered: 8h 14m 55s (67.0% of the window)
    Missed: 4h 03m 05s in 2 gaps
       3h 53m 00s  whiledark left no record (a power cut, a kill or a full disk)
          10m 05s  the command wrote nothing; waiting to restart

    Gaps:
      21:00:00 UTC to 21:10:05 UTC      10m 05s  the command wrote nothing; waiting to restart
      02:00:00 UTC to 05:53:00 UTC   3h 53m 00s  whiledark left no record (a power cut, a kill or a full disk)

    """
  expect_report(`, "watch": "/media/usb/frames", "silence_seconds": 600`, records, report)
}

test "the report of two launches that waited" {
  records: List<Text> = [
    plan_record(porch_light()),
    entry_record("17:35:00", "17:35:20", `"starting"`),
    entry_record("17:35:20", "22:59:00", `"capturing"`),
    entry_record("22:59:00", "23:00:00", `"closing"`),
    entry_record("23:30:00", "23:30:08", `"starting"`),
    entry_record("23:30:08", "05:52:00", `"capturing"`),
    entry_record("05:52:00", "05:53:00", `"closing"`),
  ]

  report = """
    Night of 2026-11-10: dark from 17:35:00 UTC to 05:53:00 UTC (12h 18m 00s)
    Covered: 11h 45m 32s (95.6% of the window, 99.6% of the time outside blackouts)
    Missed: 32m 28s in 5 gaps
          30m 00s  blackout (porch light)
           2m 00s  time kept for closing files
              28s  the command was about to be started

    Gaps:
      17:35:00 UTC to 17:35:20 UTC          20s  the command was about to be started
      22:59:00 UTC to 23:00:00 UTC       1m 00s  time kept for closing files
      23:00:00 UTC to 23:30:00 UTC      30m 00s  blackout (porch light)
      23:30:00 UTC to 23:30:08 UTC           8s  the command was about to be started
      05:52:00 UTC to 05:53:00 UTC       1m 00s  time kept for closing files

    """
  expect_report("", records, report)
}

test "the report of an old journal that has capture in a blackout" {
  records: List<Text> = [
    plan_record(porch_light()),
    entry_record("17:35:00", "22:59:00", `"capturing"`),
    entry_record("22:59:00", "23:00:08", `"capturing"`),
    entry_record("23:30:00", "05:52:00", `"capturing"`),
    entry_record("05:52:00", "05:53:00", `"closing"`),
  ]

  report = """
    Night of 2026-11-10: dark from 17:35:00 UTC to 05:53:00 UTC (12h 18m 00s)
    Covered: 11h 47m 08s (95.8% of the window, 99.8% of the time outside blackouts)
    Missed: 30m 52s in 2 gaps
          29m 52s  blackout (porch light)
           1m 00s  time kept for closing files

    Gaps:
      23:00:08 UTC to 23:30:00 UTC      29m 52s  blackout (porch light)
      05:52:00 UTC to 05:53:00 UTC       1m 00s  time kept for closing files

    """
  expect_report("", records, report)
}

test "the report of a crash while closing, and then of a kill" {
  records: List<Text> = [
    plan_record(porch_light()),
    entry_record("17:35:00", "22:59:00", `"capturing"`),
    entry_record("22:59:00", "23:00:00", `{"crashed_while_closing":11}`),
    entry_record("22:59:00", "23:00:00", `"closing"`),
    entry_record("22:59:00", "23:00:00", `"killed_while_closing"`),
    entry_record("23:30:00", "05:52:00", `"capturing"`),
    entry_record("05:52:00", "05:53:00", `"closing"`),
    entry_record("05:52:00", "05:53:00", `"killed_while_closing"`),
  ]

  report = """
    Night of 2026-11-10: dark from 17:35:00 UTC to 05:53:00 UTC (12h 18m 00s)
    Covered: 11h 46m 00s (95.6% of the window, 99.7% of the time outside blackouts)
    Missed: 32m 00s in 3 gaps
          30m 00s  blackout (porch light)
           1m 00s  the command was killed by SIGSEGV while closing its files
           1m 00s  the command didn't close its files in time, and was killed

    Gaps:
      22:59:00 UTC to 23:00:00 UTC       1m 00s  the command was killed by SIGSEGV while closing its files
      23:00:00 UTC to 23:30:00 UTC      30m 00s  blackout (porch light)
      05:52:00 UTC to 05:53:00 UTC       1m 00s  the command didn't close its files in time, and was killed

    """
  expect_report("", records, report)
}

test "the report of a hold-up, a clock that jumped and a line that was cut short" {
  records: List<Text> = [
    plan_record(),
    entry_record("17:35:00", "05:53:00", `"interrupted"`),
    entry_record("17:35:00", "20:00:00", `"capturing"`),
    entry_record("20:00:00", "20:02:00", `"stalled"`),
    entry_record("20:02:00", "21:00:00", `"capturing"`),
    entry_record("20:50:00", "21:10:00", `"capturing"`),
    entry_record("19:30:00", "05:49:00", `"clock_jumped"`),
    entry_record("05:49:00", "05:52:00", `"too_late_to_start"`),
    entry_record("05:52:00", "05:53:00", `"closing"`),
  ]

  report = """
    Night of 2026-11-10: dark from 17:35:00 UTC to 05:53:00 UTC (12h 18m 00s)
    Covered: 3h 33m 00s (28.8% of the window)
    Missed: 8h 45m 00s in 4 gaps
       8h 39m 00s  the machine slept, or its clock was set forward
           3m 00s  too little time left to start
           2m 00s  whiledark was paused or held up, and couldn't watch the command
           1m 00s  time kept for closing files

    Gaps:
      20:00:00 UTC to 20:02:00 UTC       2m 00s  whiledark was paused or held up, and couldn't watch the command
      21:10:00 UTC to 05:49:00 UTC   8h 39m 00s  the machine slept, or its clock was set forward
      05:49:00 UTC to 05:52:00 UTC       3m 00s  too little time left to start
      05:52:00 UTC to 05:53:00 UTC       1m 00s  time kept for closing files

    1 line of the journal couldn't be read.

    """
  expect_report("", records, report, torn_line: `{"entry":{"span":{"from":17943`)
}

test "the report of a night that was spoiled by dew" {
  report = """
    Night of 2026-11-10: dark from 17:35:00 UTC to 05:53:00 UTC (12h 18m 00s)
    Covered: 10h 47m 00s (87.6% of the window)
    Missed: 1h 31m 00s in 2 gaps
       1h 30m 00s  spoiled (dew)
           1m 00s  time kept for closing files

    Gaps:
      23:30:00 UTC to 01:00:00 UTC   1h 30m 00s  spoiled (dew)
      05:52:00 UTC to 05:53:00 UTC       1m 00s  time kept for closing files

    """
  expect_report(dew, flawless_night(), report)
}

test "the report of spoiled periods among other gaps" {
  spoiled = """
    , "spoiled": [
      \{"from": "2026-11-11 03:00", "to": "2026-11-11 04:00", "reason": "cloud"},
      \{"from": "2026-11-10 19:00", "to": "2026-11-10 19:45", "reason": "cloud"},
      \{"from": "2026-11-11 00:10:15", "to": "2026-11-11 00:10:45"}]
    """
  records: List<Text> = [
    plan_record(porch_light()),
    entry_record("17:35:00", "22:59:00", `"capturing"`),
    entry_record("22:59:00", "23:00:00", `"closing"`),
    entry_record("23:30:00", "02:00:00", `"capturing"`),
    entry_record("02:00:00", "02:02:06", `{"awaiting_restart":"silent"}`),
    entry_record("02:02:06", "05:52:00", `"capturing"`),
    entry_record("05:52:00", "05:53:00", `"closing"`),
  ]

  report = """
    Night of 2026-11-10: dark from 17:35:00 UTC to 05:53:00 UTC (12h 18m 00s)
    Covered: 9h 58m 24s (81.0% of the window, 84.5% of the time outside blackouts)
    Missed: 2h 19m 36s in 7 gaps
       1h 45m 00s  spoiled (cloud)
          30m 00s  blackout (porch light)
           2m 06s  the command wrote nothing; waiting to restart
           2m 00s  time kept for closing files
              30s  spoiled

    Gaps:
      19:00:00 UTC to 19:45:00 UTC      45m 00s  spoiled (cloud)
      22:59:00 UTC to 23:00:00 UTC       1m 00s  time kept for closing files
      23:00:00 UTC to 23:30:00 UTC      30m 00s  blackout (porch light)
      00:10:15 UTC to 00:10:45 UTC          30s  spoiled
      02:00:00 UTC to 02:02:06 UTC       2m 06s  the command wrote nothing; waiting to restart
      03:00:00 UTC to 04:00:00 UTC   1h 00m 00s  spoiled (cloud)
      05:52:00 UTC to 05:53:00 UTC       1m 00s  time kept for closing files

    """
  expect_report(spoiled, records, report)
}

test "the report of spoiled periods that overlap each other, a crash and a blackout" {
  spoiled = """
    , "spoiled": [
      \{"from": "2026-11-11 00:00", "to": "2026-11-11 00:10", "reason": "spider"},
      \{"from": "2026-11-10 22:00", "to": "2026-11-11 01:00", "reason": "cloud"}]
    """
  records: List<Text> = [
    plan_record(porch_light()),
    entry_record("17:35:00", "22:30:00", `"capturing"`),
    entry_record("22:30:00", "22:30:06", `{"awaiting_restart":{"killed":11}}`),
    entry_record("22:30:06", "22:59:00", `"capturing"`),
    entry_record("22:59:00", "23:00:00", `"closing"`),
    entry_record("23:30:00", "05:52:00", `"capturing"`),
    entry_record("05:52:00", "05:53:00", `"closing"`),
  ]

  report = """
    Night of 2026-11-10: dark from 17:35:00 UTC to 05:53:00 UTC (12h 18m 00s)
    Covered: 9h 17m 00s (75.4% of the window, 78.6% of the time outside blackouts)
    Missed: 3h 01m 00s in 9 gaps
       2h 18m 54s  spoiled (cloud)
          30m 00s  blackout (porch light)
          10m 00s  spoiled (spider)
           2m 00s  time kept for closing files
               6s  the command was killed by SIGSEGV; waiting to restart

    Gaps:
      22:00:00 UTC to 22:30:00 UTC      30m 00s  spoiled (cloud)
      22:30:00 UTC to 22:30:06 UTC           6s  the command was killed by SIGSEGV; waiting to restart
      22:30:06 UTC to 22:59:00 UTC      28m 54s  spoiled (cloud)
      22:59:00 UTC to 23:00:00 UTC       1m 00s  time kept for closing files
      23:00:00 UTC to 23:30:00 UTC      30m 00s  blackout (porch light)
      23:30:00 UTC to 00:00:00 UTC      30m 00s  spoiled (cloud)
      00:00:00 UTC to 00:10:00 UTC      10m 00s  spoiled (spider)
      00:10:00 UTC to 01:00:00 UTC      50m 00s  spoiled (cloud)
      05:52:00 UTC to 05:53:00 UTC       1m 00s  time kept for closing files

    """
  expect_report(spoiled, records, report)
}

test "the report of the night after a spoiled one" {
  spoiled = `, "spoiled": [{"from": "2026-11-09 20:00", "to": "2026-11-10 03:00", "reason": "dew"}]`
  expect_report(spoiled, flawless_night(), flawless_report)
}

test "the report of a spoiled period in local time" {
  spoiled = """
    , "spoiled": [
      \{"from": "2026-11-11 00:15", "to": "2026-11-11 00:45", "reason": "spider on the lens"}]
    """
  report = """
    Night of 2026-11-10: dark from 18:35:00 CET to 06:53:00 CET (12h 18m 00s)
    Covered: 11h 47m 00s (95.7% of the window)
    Missed: 31m 00s in 2 gaps
          30m 00s  spoiled (spider on the lens)
           1m 00s  time kept for closing files

    Gaps:
      00:15:00 CET to 00:45:00 CET      30m 00s  spoiled (spider on the lens)
      06:52:00 CET to 06:53:00 CET       1m 00s  time kept for closing files

    """
  expect_report(spoiled, flawless_night(), report, zone_name: "Europe/Paris")
}

test "report prints the saved report of a night whose journal is gone, and says so" {
  (spoiled, saved) = each(("", "{flawless_report}"), (dew, "{flawless_report}\nLens cleaned.\n"))
  with_settings("{greenwich}, \"time_zone\": \"UTC\"{spoiled}", () => {
    write_file("cam/nights/2026-11-10.txt", saved)
    write_file("cam/nights/2026-11-10.jsonl.gz", "(packed)\n")
    result = run_command("report cam --night 2026-11-10")
    expect result.exit_code == 0 and result.stdout == saved
    expect result.stderr.contains("journal for 2026-11-10 is missing")
      and result.stderr.contains("spoiled")
  })
}

test "a saved report isn't printed if its night has a journal, or for another night" {
  with_settings("{greenwich}, \"time_zone\": \"UTC\"{dew}", () => {
    write_file("cam/nights/2026-11-09.txt", "Night of 2026-11-09: kept\n")
    report = """
      Night of 2026-11-10: dark from 17:34:29 UTC to 05:54:10 UTC (12h 19m 41s)
      Covered: 0s (0.0% of the window)
      Missed: 12h 19m 41s in 1 gap
        12h 19m 41s  whiledark wasn't running

      Gaps:
        17:34:29 UTC to 05:54:10 UTC  12h 19m 41s  whiledark wasn't running

      """
    expect run_command("report cam --night 2026-11-10") == CommandResult { stdout: report }

    write_file("cam/nights/2026-11-10.jsonl", flawless_night().join("\n") + "\n")
    from_journal = run_command("report cam --night 2026-11-10")
    write_file("cam/nights/2026-11-10.txt", flawless_report)
    expect run_command("report cam --night 2026-11-10") == from_journal
    expect from_journal.stdout.contains("spoiled (dew)") and from_journal.stderr == ""
  })
}
