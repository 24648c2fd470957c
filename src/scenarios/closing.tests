// How the command is stopped, as planned or on a signal to whiledark, and a crash as it closes.
import exec { Script }
import unix
import server/scenarios { move_clock, read_file, run_command, wait }
import ../activity { Activity }
import ../ending { Ending }
import ./camera {
  allow_leftovers, end_leaving_something, exit_leaving_something, stubborn_camera, variable,
}
import ./machine {
  covered_seconds, gaps, start_at, stop, tonight, wait_past, wait_until, with_camera,
}

with scenarios

test "the command is asked to stop a minute before dawn, and is killed at dawn if it won't" {
  with_camera(`, "stop_signal": "SIGINT"`, () => {
    Exec.register("camera", stubborn_camera)
    _ = start_at(tonight("05:25:00"))
    wait_until("05:30:41")
    expect variable(0, "WHILEDARK_NIGHT") == "2027-03-01" and Exec.signals.is_empty()
    wait_until("05:30:42")
    expect Exec.signals == [:int]
    wait_until("05:31:41")
    expect Exec.signals == [:int]
    wait_until("05:31:42")
    expect Exec.signals.has(:kill) and Exec.calls.size == 1
    wait_until("05:33:00")
    expect gaps() == [
      "18:51:59 05:25:00 whiledark wasn't running",
      "05:30:42 05:31:42 the command didn't close its files in time, and was killed",
    ]
  })
}

test "the command gets all of a closing time of any length, before dawn" {
  closing = Duration.from_seconds(each(1, 61, 900))
  with_camera(`, "shortest_run_seconds": 5, "closing_seconds": ` + "{closing.seconds()}", () => {
    Exec.register("camera", stubborn_camera)
    dawn = tonight("05:31:42")
    _ = start_at(dawn - closing - 5s)
    wait_past(dawn - closing - 1s)
    expect Exec.calls.size == 1 and Exec.signals.is_empty()
    wait_past(dawn - closing)
    expect Exec.signals == [:term]
    wait_past(dawn - 1s)
    expect Exec.signals == [:term]
    wait_past(dawn)
    expect Exec.signals.has(:kill)
  })
}

// The system acts on these, so only the scripts in test/ and slow/ can see what they lead to.
test "the command is started with the stop signal and closing time that it gets without whiledark" {
  (name, signal) = each(("SIGTERM", unix.SignalKind.term), ("SIGINT", :int))
  closing = each(60s, 61s, 2h)
  with_camera(", \"stop_signal\": \"{name}\", \"closing_seconds\": {closing.seconds()}", () => {
    _ = start_at(tonight("22:00:00"))
    wait(1s)
    start = Exec.start_settings[0]
    expect start.parent_death_signal == signal and start.extra_fds.size == 1
    expect start.output is :inherit and start.error is :inherit
    expect start.group is :tree(waits) and waits == closing + 1m
    expect start.ends_group is :after(grace) and grace == closing
  })
}

test "a signal stops the command, and then whiledark" {
  (signal, exit_code) = each((unix.SignalKind.term, 143), (:int, 130), (:hup, 129))
  with_camera("", () => {
    whiledark = start_at(tonight("22:00:00"))
    wait(5s)
    whiledark.signal(signal)
    expect whiledark.wait_for_exit(5s) == exit_code and Exec.signals == [:term]
  })
}

test "whiledark waits out the closing time, however many signals it gets, and ends by the first" {
  with_camera("", () => {
    Exec.register("camera", stubborn_camera)
    whiledark = start_at(tonight("22:00:00"))
    wait_until("22:00:05")
    whiledark.signal(:int)
    wait(10s)
    whiledark.signal(:term)
    wait(49900ms)
    expect whiledark.exit_code() is none and Exec.signals == [:term]
    expect whiledark.wait_for_exit(200ms) == 130 and Exec.signals.has(:kill)
  })
}

const crash_at_closing = "the command was killed by SIGSEGV while closing its files"

test "a crash on the stop signal is the cause of all that closing time" {
  with_camera("", () => {
    whiledark = start_at(tonight("05:25:00"))
    wait_until("05:30:42")
    Exec.wait.answer_next(:killed(11))
    wait_until("05:33:00")
    expect gaps()[1..] == ["05:30:42 05:31:42 {crash_at_closing}"]
    expect whiledark.stderr().count(crash_at_closing) == 1
    expect read_file("cam/nights/2027-03-01.txt") == run_command("report cam").stdout
  })
}

type ExitCode = Int where 0 <= it <= 255

type SignalNumber = Int where 1 <= it <= 31

type End = exits(ExitCode) | dies(SignalNumber) | hangs

// A stop at 22:00:10, with ten seconds to close before a blackout. `after` is in whole seconds.
data Stop { end: End, after: Int, leaves_something: Bool, is_exiting: Bool } where 0 <= after < 10

test "a closing time names a crash exactly if the command itself died of another's signal" (
  planned: Stop,
) {
  Stop { end, after, leaves_something, is_exiting } = planned
  times = `, "shortest_run_seconds": 2, "closing_seconds": 10`
  with_camera(times + `, "blackouts": [{"from": "22:00:20", "to": "22:00:30"}]`, () => {
    is_killed = leaves_something or end is :hangs
    lasts = if is_killed { 48h } else { Duration.from_seconds(10 + after) + 700ms }
    Exec.register_once("camera", Script { steps: [:sleep(lasts)], ignores_signals: true })
    allow_leftovers(0)
    whiledark = start_at(tonight("22:00:00"))
    wait_until("22:00:10")
    if is_exiting { whiledark.signal(:term) }
    wait(Duration.from_seconds(after) + 100ms)
    match end {
      :exits(code) if leaves_something => exit_leaving_something(code)
      :dies(signal) if leaves_something => end_leaving_something(signal)
      :exits(code) => Exec.wait.answer_next(:exited(code))
      :dies(signal) => Exec.wait.answer_next(:killed(signal))
      :hangs => {}
    }

    wait_until("22:00:40")
    if not is_exiting { stop(whiledark) }
    move_clock(12h)
    expect covered_seconds() == if is_exiting { 10 } else { 20 }

    if end is :dies(signal) and signal != 15 and signal != 2 {
      crash = "{Ending.killed(signal).describe()} while closing its files"
      expect gaps()[1] == "22:00:10 22:00:20 {crash}" and whiledark.stderr().count(crash) == 1
    } else {
      expect not (gaps().join("") + whiledark.stderr()).contains("while closing")
      usual: Activity = if is_killed { :killed_while_closing } else { :closing }
      expect is_exiting or gaps()[1] == "22:00:10 22:00:20 {usual.describe()}"
    }
  })
}
