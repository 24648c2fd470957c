// A machine that sleeps, a clock that is set, and a whiledark that is held up.
import server/scenarios { main_host, move_clock, power_loss, run_command, wait }
import ../activity { Activity }
import ./camera { exits_after, stubborn_camera, variable }
import ./machine {
  floodlights, gaps, short_blackout, start_at, stop, stop_and_move_on, tonight, wait_until,
  with_camera,
}

with scenarios

test "time that the machine sleeps through isn't counted as covered" {
  with_camera("", () => {
    _ = start_at(tonight("22:00:00"))
    wait_until("22:00:30")
    move_clock(1h)
    wait_until("23:03:00")
    expect gaps()[1] == "22:00:30 23:00:31 {Activity.clock_jumped.describe()}"
    expect Exec.calls.size == 1 and Exec.signals.is_empty()
  })
}

test "after sleeping past dawn, the command is stopped at once, with all of its closing time" {
  with_camera("", () => {
    Exec.register("camera", stubborn_camera)
    _ = start_at(tonight("22:00:00"))
    wait_until("22:00:30")
    move_clock(10h)
    wait_until("08:01:30")
    expect Exec.signals == [:term]
    wait_until("08:01:31")
    expect Exec.signals.has(:kill)
  })
}

test "a sleep into the next night starts a capture under that night's name" {
  with_camera("", () => {
    _ = start_at(tonight("22:00:00") - 24h)
    wait(10500ms)
    move_clock(24h)
    wait_until("22:03:00")
    expect [variable(0, "WHILEDARK_NIGHT"), variable(1, "WHILEDARK_NIGHT")]
      == ["2027-02-28", "2027-03-01"]
    expect gaps()[0] == "18:51:59 22:00:11 {Activity.clock_jumped.describe()}"
  })
}

test "a clock that's set back into a blackout stops the capture, and nothing is counted twice" {
  with_camera(floodlights, () => {
    whiledark = start_at(tonight("23:02:00"))
    wait_until("23:03:00")
    move_clock(-2m)
    wait_until("23:01:59")
    expect Exec.signals == [:term] and Exec.calls.size == 1
    wait_until("23:04:00")
    stop(whiledark)
    expect run_command("report cam").stdout.contains("Covered: 2m 00s")
  })
}

test "a reboot with a clock that's behind doesn't erase the night's earlier causes" {
  behind = each(30m, 24h * 365 * 57)  // A board with no battery has the last saved time, or 1970.
  with_camera("", () => {
    Exec.register_once("camera", exits_after(10, 3))
    _ = start_at(tonight("22:00:00"))
    wait_until("22:01:30")
    power_loss()
    _ = start_at(tonight("22:10:00") - behind)
    wait(5s)
    move_clock(behind)
    wait_until("22:13:00")
    expect gaps().has("22:00:09 22:00:15 the command exited with code 3; waiting to restart")
  })
}

test "time during which whiledark is paused isn't counted as covered" {
  with_camera("", () => {
    _ = start_at(tonight("22:00:00"))
    wait_until("22:00:30")
    main_host().pause(2m)
    wait_until("22:05:00")
    expect gaps()[1] == "22:00:30 22:02:30 {Activity.stalled.describe()}"
  })
}

test "a pause of whiledark doesn't hide a blackout" {
  with_camera(short_blackout, () => {
    whiledark = start_at(tonight("22:00:00"))
    wait_until("22:00:12")
    main_host().pause(22s)
    wait_until("22:00:40")
    stop_and_move_on(whiledark)
    expect gaps()[1] == "22:00:20 22:00:30 blackout"
  })
}

test "a short hold-up doesn't make a blackout or daylight seem to last longer" {
  (from, allowed, until) =
    each(("23:01:50", "23:02:00", "23:02:10"), ("18:51:49", "18:51:59", "18:52:09"))
  with_camera(floodlights, () => {
    _ = start_at(tonight(from) - 5s)
    wait_until(from)
    main_host().pause(20s)
    wait(3m)
    expect gaps().has("{allowed} {until} {Activity.starting.describe()}")
  })
}
