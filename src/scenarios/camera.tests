// What the scenarios share about the fake camera: how it behaves, and what whiledark did to it.
import exec { Orphan, Script }
import unix
import server/scenarios { HostProcess, write_file }
import ../helpers { stat_line }
import ./machine { start_at, wait_past, wait_until }

with scenarios

// This keeps going until it's asked to stop.
pub const steady_camera = Script { steps: [:sleep(48h)] }

// This keeps going until it's killed.
pub const stubborn_camera = Script { ..steady_camera, ignores_signals: true }

// The command exits half a second before a step, so whiledark sees it run for `seconds`.
pub fn exits_after(seconds: Int, code: Int) -> Script {
  Script { steps: [:sleep(Duration.from_seconds(seconds) - 500ms)], code }
}

pub fn write_frame() { write_file("cam/frames/new.fits", "x") }

// Writes a frame half a second after `time`.
pub fn write_frame_at(time: Str) {
  wait_until(time)
  write_frame()
}

// A script stands for stet-exec, and lasts while anything that the command started does. To have
// the command itself exit sooner, call this before the start that has that number, and then
// `exit_leaving_something`.
pub fn allow_leftovers(start: Int) { write_file("/proc/{4_000_001 + start}/stat", "") }

// The simulated machine reads nothing from a file's stream, so a pipe stands in for the next look.
pub fn end_leaving_something(status: Int) {
  :ok(reader, writer) = Exec.pipe() else panic("no pipe")
  _ = Net.write(writer, stat_line("camera", "Z", 1, status))
  Exec.from_file.answer_next(:ok(reader))
}

pub fn exit_leaving_something(code: Int) { end_leaving_something(code * 256) }

// The command has left nothing, so stet-exec takes its exit status, and ends when its script does.
pub fn exit_and_be_reaped() {
  :ok(unreadable, _) = Exec.pipe() else panic("no pipe")
  Net.close(unreadable)
  Exec.from_file.answer_next(:ok(unreadable))
}

// Starts whiledark with a command that exits with code 3 in its `seconds`th second, and leaves
// something that ignores signals. Returns at that exit.
pub fn crash_leaving_a_helper(start: Moment, seconds: Int) -> HostProcess {
  Exec.register_once("camera", stubborn_camera)
  allow_leftovers(0)
  whiledark = start_at(start)
  wait_past(start + Duration.from_seconds(seconds - 1))
  exit_leaving_something(3)
  whiledark
}

// When stet-exec is killed, the command ends, and its camera falls to whiledark. So this is called
// just as a script ends.
pub fn let_camera_loose(ignores_signals: Bool) {
  Exec.orphans.push(Orphan { pid: 77, is_running: true, ignores_signals })
}

pub fn is_camera_loose() -> Bool { Exec.orphans.any(orphan => orphan.is_running) }

// Returns how many times the command has been sent that signal.
pub fn sent(kind: unix.SignalKind) -> Int { Exec.signals.count(one => one == kind) }

// Returns an environment variable of the command's, at the start that has that number, from 0.
pub fn variable(start: Int, name: Str) -> Text {
  (Exec.start_settings[start].env.first_where(each_one => each_one.name == name)
    else panic("unset")).value
}

pub fn seconds_given(start: Int) -> Int {
  variable(start, "WHILEDARK_SECONDS").to_int() else panic("not a number")
}

// Returns the seconds from each start to the next. They all have to be due to stop at one time.
pub fn seconds_between_starts(first: Int = 0) -> List<Int> {
  List.filled_by(
    Exec.calls.size - first - 1,
    i => seconds_given(first + i) - seconds_given(first + i + 1),
  )
}
