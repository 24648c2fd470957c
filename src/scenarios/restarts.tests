// Restarts of a command that has failed, and the pause before each.
import exec { Script }
import server/scenarios { main_host, move_clock, run_command, wait }
import ./camera { exits_after, seconds_between_starts, variable }
import ./machine { floodlights, gaps, now, start_at, tonight, wait_until, with_camera }

with scenarios

test "a command that fails is restarted, until too little of the night is left" {
  with_camera("", () => {
    Exec.register("camera", Script { steps: [:sleep(99500ms)], code: 3 })
    _ = start_at(tonight("05:23:00"))
    wait_until("05:24:44")
    expect Exec.calls.size == 1
    wait_until("05:24:46")
    expect Exec.calls.size == 2
    wait_until("05:33:00")
    expect Exec.calls.size == 2
    expect gaps()[1..] == [
      "05:24:39 05:24:45 the command exited with code 3; waiting to restart",
      "05:26:24 05:31:42 the command exited with code 3; too little time left to restart",
    ]
  })
}

test "a command that exits with code 0 is restarted like any other" {
  with_camera("", () => {
    Exec.register_once("camera", exits_after(10, 0))
    _ = start_at(tonight("22:00:00"))
    wait_until("22:02:00")
    expect seconds_between_starts() == [10 + 5]
    expect gaps()[1] == "22:00:09 22:00:15 the command exited with code 0; waiting to restart"
  })
}

test "a command that fails at once covers nothing" {
  script = each(Script { code: 1 }, Script { runnable: false })
  with_camera("", () => {
    _ = start_at(tonight("18:51:00"))
    wait(5s)
    Exec.register("camera", script)
    wait_until("18:55:00")

    // That's at dusk, and after pauses of 5, 10, 20, 40 and 80 seconds.
    expect Exec.calls.size == 6
    expect run_command("report cam").stdout.contains("Covered: 0s") and gaps().size == 2
  })
}

test "the pause before a restart starts over after a run of a minute, and not a shorter one" {
  (run, pause) = each((59, 20), (60, 5))
  with_camera("", () => {
    for seconds in [1, 1, run, 1] { Exec.register_once("camera", exits_after(seconds, 1)) }
    _ = start_at(tonight("22:00:00"))
    wait_until("22:03:00")
    expect seconds_between_starts() == [1 + 5, 1 + 10, run + pause, 1 + 2 * pause]
  })
}

test "a step that's a little late doesn't add a second to a pause" {
  with_camera("", () => {
    Exec.register("camera", exits_after(1, 1))
    _ = start_at(tonight("22:00:00"))
    wait(900ms)
    main_host().pause(200ms)
    wait_until("22:00:10")
    expect seconds_between_starts() == [1 + 5]
  })
}

test "the pause before a restart starts over after a planned stop" {
  with_camera(floodlights, () => {
    for seconds in [1, 1, 3600, 1] { Exec.register_once("camera", exits_after(seconds, 1)) }
    _ = start_at(tonight("22:53:00"))
    wait_until("23:03:00")
    expect seconds_between_starts(first: 3) == [1 + 5]
  })
}

test "one night's failures don't lengthen a pause on the next" {
  with_camera("", () => {
    Exec.register("camera", exits_after(1, 1))
    _ = start_at(tonight("22:00:00") - 24h)
    wait(45500ms)
    expect seconds_between_starts() == [1 + 5, 1 + 10, 1 + 20]
    move_clock(tonight("18:51:55") + 500ms - now())
    wait_until("18:52:10")
    expect variable(4, "WHILEDARK_SECONDS") == "38323"
    expect seconds_between_starts(first: 4) == [1 + 5]
  })
}
