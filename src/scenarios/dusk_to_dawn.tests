// When capture starts and stops: at dusk, at dawn, around blackouts, and from one night to the
// next.
import exec { Script }
import server/scenarios { move_clock, read_file, run_command, wait }
import ../activity { Activity }
import ../helpers { at }
import ../main { with_settings }
import ./camera { steady_camera, variable }
import ./machine { floodlights, gaps, start_at, stop, tonight, wait_until, with_camera }

with scenarios

test "a whole night, from the afternoon to the morning" {
  set_time_limit(120s)
  with_camera(floodlights, () => {
    Exec.register_once("camera", Script { steps: [:sleep(3_600_500ms)], code: 3 })
    _ = start_at(tonight("18:45:00"))
    wait_until("05:35:00")
    expect Exec.calls.size == 3
    expect gaps() == [
      "19:51:59 19:52:05 the command exited with code 3; waiting to restart",
      "22:59:00 23:00:00 time kept for closing files",
      "23:00:00 23:02:00 blackout (floodlights)",
      "05:30:42 05:31:42 time kept for closing files",
    ]
    expect read_file("cam/nights/2027-03-01.txt") == run_command("report cam").stdout
  })
}

test "capture starts at dusk, and not before" {
  with_camera("", () => {
    _ = start_at(tonight("18:51:00"))
    wait_until("18:51:58")
    expect Exec.calls.is_empty()
    wait_until("18:51:59")
    expect Exec.calls == [["camera", "--gain", "3"]]
    expect variable(0, "WHILEDARK_NIGHT") == "2027-03-01"
    expect variable(0, "WHILEDARK_SECONDS") == "38323"
  })
}

test "the last start leaves just the shortest run and the closing time" {
  (setting, shortest_run) =
    each(("", 300), (`, "shortest_run_seconds": 20`, 20), (`, "shortest_run_seconds": 7200`, 7200))
  is_late = each(false, true)
  with_camera(setting, () => {
    last_chance = tonight("05:30:42") - Duration.from_seconds(shortest_run)
    whiledark = start_at(if is_late { last_chance + 1s } else { last_chance })
    wait(10500ms)
    stop(whiledark)
    if is_late {
      move_clock(3h)
      expect Exec.calls.is_empty() and gaps()[1].ends_with(" too little time left to start")
    } else {
      expect variable(0, "WHILEDARK_SECONDS") == "{shortest_run}"
    }
  })
}

test "a date with no darkness causes no launch" {
  with_settings(`"latitude": 60, "longitude": 0, "sun_below_horizon": 12`, () => {
    Exec.register("camera", Script {})
    whiledark = start_at(Moment.from_seconds(at("2027-06-21T23:58:00Z")))
    wait(5m)
    expect Exec.calls.is_empty()
    expect whiledark.stderr()
      == "Night of 2027-06-21: no darkness\nsaved the report for 2027-06-21\n"
    expect read_file("cam/nights/2027-06-21.txt") == "Night of 2027-06-21: no darkness\n"
  })
}

test "capture stops before a blackout, and starts again after it" {
  with_camera(floodlights, () => {
    _ = start_at(tonight("22:53:00"))
    wait_until("22:59:00")
    expect Exec.signals == [:term]
    wait_until("23:01:59")
    expect Exec.calls.size == 1
    wait_until("23:02:00")
    expect Exec.calls.size == 2
    wait_until("23:04:00")
    expect gaps()[1..3] == [
      "22:59:00 23:00:00 time kept for closing files",
      "23:00:00 23:02:00 blackout (floodlights)",
    ]
  })
}

test "a blackout holds in both passes of the hour that's repeated" {
  offset = each("+01:00", "+00:00")
  with_camera(`, "blackouts": [{"from": "01:10", "to": "01:12"}]`, () => {
    _ = start_at(Moment.from_seconds(at("2027-10-31T01:11:00{offset}")))
    wait(59500ms)
    expect Exec.calls.is_empty()
    wait(1s)
    expect Exec.calls.size == 1
  })
}

test "a daily blackout that runs through the day takes both ends of the night" {
  with_camera(`, "blackouts": [{"from": "05:10", "to": "18:55"}]`, () => {
    _ = start_at(tonight("18:51:00"))
    wait_until("18:54:59")
    expect Exec.calls.is_empty()
    wait_until("18:55:00")
    expect Exec.calls.size == 1

    move_clock(10h + 13m)
    wait_until("05:08:59")
    expect Exec.signals.is_empty()
    wait_until("05:09:00")
    expect Exec.signals == [:term]
    wait_until("05:33:00")
    expect Exec.calls.size == 1 and gaps().last() == "05:10:00 05:31:42 blackout"
  })
}

test "in the polar night, each night gets a capture of its own" {
  with_settings(`"latitude": 90, "longitude": 0, "sun_below_horizon": 6`, () => {
    Exec.register("camera", steady_camera)
    _ = start_at(Moment.from_seconds(at("2027-12-21T11:53:00Z")))
    wait(8m)
    expect variable(0, "WHILEDARK_NIGHT") == "2027-12-20"
    expect variable(1, "WHILEDARK_NIGHT") == "2027-12-21" and Exec.calls.size == 2

    // The change of night costs one step.
    wait(3m)
    expect run_command("report cam").stdout
      .contains("12:00:00 GMT to 12:00:01 GMT           1s  {Activity.starting.describe()}")
  })
}

test "capture runs straight through the hour that's repeated, as one night" {
  with_camera("", () => {
    whiledark = start_at(Moment.from_seconds(at("2027-10-31T01:59:00+01:00")))
    wait(120500ms)
    stop(whiledark)
    report = run_command("report cam --night 2027-10-30").stdout
    expect Exec.calls.size == 1 and variable(0, "WHILEDARK_NIGHT") == "2027-10-30"
    expect report.contains("Covered: 2m 00s")
  })
}

test "a night goes on in the same journal after a stop, past midnight" {
  with_camera("", () => {
    first = start_at(tonight("23:58:00"))
    wait_until("23:59:00")
    stop(first)
    _ = start_at(tonight("00:01:00"))
    wait_until("00:04:00")
    expect variable(1, "WHILEDARK_NIGHT") == "2027-03-01"
    expect gaps()[..2] == [
      "18:51:59 23:58:00 whiledark wasn't running",
      "23:59:00 00:01:00 whiledark was stopped by SIGTERM",
    ]
  })
}
