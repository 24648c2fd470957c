// Seeing that the command has ended, and stopping whatever it leaves behind.
import exec { Script }
import unix
import server/scenarios { move_clock, run_command, set_disk_fault, wait }
import ../helpers { at }
import ../main { with_settings }
import ./camera {
  allow_leftovers, crash_leaving_a_helper, exit_and_be_reaped, exit_leaving_something, exits_after,
  is_camera_loose, let_camera_loose, steady_camera, variable,
}
import ./machine { gaps, start_at, stop_and_move_on, tonight, wait_until, with_camera }

with scenarios

test "a crash that leaves something is named, even when the planned stop falls due meanwhile" {
  with_camera(`, "shortest_run_seconds": 42`, () => {
    _ = crash_leaving_a_helper(tonight("05:30:00"), 3)
    wait_until("05:31:02")
    expect Exec.signals == [:term]
    wait_until("05:31:03")
    expect Exec.signals.has(:kill)
    wait_until("05:33:00")
    expect Exec.calls.size == 1
    expect gaps()[1..]
      == ["05:30:02 05:31:42 the command exited with code 3; too little time left to restart"]
  })
}

test "whiledark doesn't exit before what a crash left is gone, or signal that again" {
  with_camera(`, "closing_seconds": 80`, () => {
    whiledark = crash_leaving_a_helper(tonight("22:00:00"), 10)
    wait_until("22:00:12")
    whiledark.signal(:term)
    wait_until("22:01:29")
    expect whiledark.exit_code() is none and Exec.signals == [:term]
    expect whiledark.wait_for_exit(1s) == 143 and Exec.signals.has(:kill)
    move_clock(12h)
    expect gaps()[1..] == [
      "22:00:09 22:00:12 the command exited with code 3; waiting to restart",
      "22:00:12 05:31:42 whiledark was stopped by SIGTERM",
    ]
  })
}

test "what a crash left holds up the next night's start too, and that gap names the exit" {
  with_settings(`"latitude": 90, "longitude": 0, "sun_below_horizon": 6`, () => {
    Exec.register("camera", steady_camera)
    _ = crash_leaving_a_helper(Moment.from_seconds(at("2027-12-21T11:50:00Z")), 10)
    move_clock(9m + 30s)
    wait(1m)
    expect Exec.calls.size == 1
    wait(3m)
    expect variable(1, "WHILEDARK_NIGHT") == "2027-12-21"
    expect run_command("report cam").stdout
      .contains("12:00:00 GMT to 12:00:40 GMT          40s  the command exited with code 3;")
  })
}

test "a command that has been reaped has ended, though stet-exec is still about to" {
  with_camera("", () => {
    Exec.register_once("camera", Script { steps: [:sleep(10_300ms)], code: 3 })
    allow_leftovers(0)
    _ = start_at(tonight("22:00:00"))
    wait_until("22:00:09")
    exit_and_be_reaped()
    wait_until("22:02:00")
    expect gaps()[1] == "22:00:09 22:00:15 the command exited with code 3; waiting to restart"
  })
}

test "a command that's reaped before it can be looked at covers nothing, though stet-exec lags" {
  with_camera("", () => {
    Exec.register_once("camera", exits_after(4, 3))
    Process.is_alive.answer_next(false)
    _ = start_at(tonight("22:00:00"))
    wait_until("22:02:00")
    expect gaps()[1] == "22:00:00 22:00:06 the command exited with code 3; waiting to restart"
  })
}

test "an exit is seen though the machine was busy at the launch" {
  with_camera("", () => {
    Exec.register_once("camera", steady_camera)
    allow_leftovers(0)
    set_disk_fault(:stalled("/proc"))
    _ = start_at(tonight("22:00:00"))
    wait(600ms)
    set_disk_fault(:ok)
    wait_until("22:00:14")
    exit_leaving_something(3)
    wait_until("22:00:15")
    expect Exec.signals == [:term]
    wait_until("22:02:00")
    expect gaps()[1] == "22:00:14 22:00:20 the command exited with code 3; waiting to restart"
  })
}

test "a disk that hangs just before a launch doesn't hide that command's exit" {
  hangs_at = each("22:00:05", "22:00:14")
  with_camera("", () => {
    Exec.register_once("camera", exits_after(10, 1))
    allow_leftovers(1)
    _ = start_at(tonight("22:00:00"))
    wait_until(hangs_at)
    set_disk_fault(:stalled("cam/nights"), optional: true)
    wait_until("22:00:20")
    exit_leaving_something(3)
    wait_until("22:00:21")
    expect Exec.signals == [:term]
  })
}

type Lag = Int where 0 <= it <= 12_000  // in milliseconds

test "however long the system takes to answer, coverage ends at the exit and the gap names it" (
  proc_lag: Lag,
  helper_lag: Lag,
  leaves_something: Bool,
) {
  with_camera("", () => {
    lasts = if leaves_something { 48h } else { 14_500ms + Duration.from_ms(helper_lag) }
    Exec.register_once("camera", Script { steps: [:sleep(lasts)], code: 3 })
    allow_leftovers(0)
    set_disk_fault(:stalled("/proc"), optional: true)
    whiledark = start_at(tonight("22:00:00"))
    wait(Duration.from_ms(proc_lag))
    set_disk_fault(:ok)
    wait_until("22:00:14")
    if leaves_something { exit_leaving_something(3) } else { exit_and_be_reaped() }
    wait_until("22:00:15")
    expect Exec.signals.size == if leaves_something { 1 } else { 0 }
    wait_until("22:00:40")
    stop_and_move_on(whiledark)
    expect gaps().any(gap => {
      gap.starts_with("22:00:14") and gap.ends_with("exited with code 3; waiting to restart")
    })
  })
}

test "a camera that gets loose is asked to stop, and is killed before the next one starts" {
  with_camera("", () => {
    Exec.register_once("camera", exits_after(10, 3))
    _ = start_at(tonight("22:00:00"))
    wait_until("22:00:09")
    let_camera_loose(ignores_signals: true)
    wait_until("22:01:09")
    expect Exec.calls.size == 1 and Exec.signals == [:term] and is_camera_loose()
    wait_until("22:01:11")
    expect Exec.calls.size == 2 and not is_camera_loose()
    wait_until("22:03:00")
    expect gaps()[1] == "22:00:09 22:01:11 the command exited with code 3; waiting to restart"
  })
}

test "a disk that hangs doesn't hold up the killing of a camera that gets loose" {
  hangs_at = each("22:00:30", "22:01:00")
  with_camera("", () => {
    Exec.register_once("camera", exits_after(10, 3))
    _ = start_at(tonight("22:00:00"))
    wait_until("22:00:09")
    let_camera_loose(ignores_signals: true)
    wait_until(hangs_at)
    set_disk_fault(:stalled("cam/nights"), optional: true)
    wait_until("22:01:11")
    expect Exec.calls.size == 2 and not is_camera_loose()
  })
}

test "nothing is launched while the orphans can't be listed" {
  with_camera("", () => {
    Exec.register_once("camera", exits_after(10, 3))
    _ = start_at(tonight("22:00:00"))
    wait_until("22:00:09")
    for _ in 0..20 { Exec.adopted.answer_next(:failed(:busy)) }
    wait_until("22:00:25")
    expect Exec.calls.size == 1
    wait_until("22:00:35")
    expect Exec.calls.size == 2
  })
}
