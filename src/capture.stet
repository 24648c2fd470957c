// The capture command, as a child process.
import exec
import io
import json { Json }
import tasks
import time { Date }
import unix
import ./ending { Ending }
import ./log
import ./orphans { Orphans }
import ./plan { Plan }
import ./schedule { Seconds }
import ./span { Second }
import ./status { StatusFile }

// The signal that asks the command to close its files.
pub table StopSignal | kind: unix.SignalKind {
  sigterm            | :term
  sigint             | :int
}

pub StopSignal is Json { casing = :upper }

// `lock` is the station's. The command's processes hold it too, so that if whiledark is killed, no
// other can start a second capture while they're still closing their files.
pub data Launcher {
  command: Command,
  stop_signal: StopSignal,
  closing: Seconds,
  lock: io.Lock,
  orphans: Orphans,
}

pub type Capture {
  child: exec.Child,
  status: StatusFile?,
  stop_signal: StopSignal,
  orphans: Orphans,
}

// A launch is `given_up` if it's canceled while it waits, or has waited as long as one can. What's
// left of it is among the orphans, and would still start the command for a moment.
pub type Launch = started(Capture) | failed(Ending) | given_up

pub fn Launcher.launch(self, plan: Plan, now: Second, stop_at: Second) -> Launch {
  proved require schedule.is_allowed_throughout(plan, now, stop_at) and now < stop_at
  claim if result is :started(capture) { capture.stop_signal == @stop_signal }

  // Even if whiledark is killed, the command gets its own stop signal and its whole closing time.
  claim before exec.start(_, start) {
    start.parent_death_signal == @stop_signal.kind
      and start.ends_group is :after(grace)
      and grace == Duration.from_seconds(@closing)
  }

  lock = match Exec.from_file(@lock.file, 0) {
    :ok(shared_lock) => shared_lock
    :failed(reason) => return :failed(:not_started("{reason}"))
  }

  // The tree would send its own SIGTERM to what the command leaves. That has to come after the
  // kill.
  closing = Duration.from_seconds(@closing)
  patience = closing + 1m

  options = exec.Start {
    output: :inherit,
    error: :inherit,
    extra_fds: [lock.id()],
    env: variables(plan.night, now, stop_at),
    // The command may be a script, so whatever it starts is stopped with it.
    group: :tree(patience),
    ends_group: :after(closing),
    parent_death_signal: @stop_signal.kind,
  }

  began = Clock.monotonic()
  match exec.start(@command, options) {
    :started(child) => :started(Capture {
      status: status.open(Exec.pid(child)),
      child,
      stop_signal: @stop_signal,
      orphans: @orphans,
    })
    :not_runnable => :failed(:not_started("it isn't a program"))
    :failed(:canceled) => :given_up

    // A start times out after 30 seconds. It's also busy, but at once, if Linux refuses a process.
    :failed(:busy) if Clock.monotonic() - began > 29s => :given_up
    :failed(reason) => :failed(:not_started("{reason}"))
  }
}

fn variables(night: Date, now: Second, stop_at: Second) -> List<exec.Variable> {
  [
    exec.Variable { name: "WHILEDARK_NIGHT", value: "{night}" },
    exec.Variable { name: "WHILEDARK_SECONDS", value: "{stop_at - now}" },
  ]
}

// Returns none while the command itself is running, whatever else is.
pub fn Capture.ending(self) -> Ending? {
  claim (result is none)
    == (Exec.has_ended returned false
      and not (StatusFile.read returned some(:ended(_) | :reaped))
      and not (Process.is_alive returned false))

  // If stet-exec has been killed, the command may have ended before that, so /proc comes first.
  (has_ended, pid) = (Exec.has_ended(@child), Exec.pid(@child))
  match @status?.read() {
    // It may have been reaped before its file could be opened.
    none => if not has_ended and (pid <= 0 or Process.is_alive(pid)) { return none }
    some(:running) => if not has_ended { return none }
    some(:ended(ending)) => return ending
    some(:reaped) => {}  // It left nothing, so stet-exec is about to end.
  }

  match exec.wait_for_end(@child) {
    :exited(code) => :exited(code)
    :killed(signal) => :killed(signal)
    :gone | :timed_out => :lost
  }
}

// Whether nothing is left of it, either under stet-exec or among the orphans.
pub fn Capture.is_gone(self) -> Bool {
  claim result == (Exec.has_ended returned true and Orphans.are_gone returned true)

  if not Exec.has_ended(@child) { return false }

  // No orphan can be reaped until it has been waited for.
  _ = exec.wait_for_end(@child)
  @orphans.are_gone()
}

pub fn Capture.ask_to_close(self) {
  claim Exec.has_ended returned true
    or any Exec.signal(_, kind, to_group) returned _ { kind == @stop_signal.kind and to_group }
  claim any orphans.signal(kind) returned _ { kind == @stop_signal.kind }

  if not Exec.has_ended(@child)
      and Exec.signal(@child, @stop_signal.kind, true) is :failed(reason) {
    log.line("couldn't ask the command to stop: {reason}")
  }

  orphans.signal(@stop_signal.kind)
}

// Returns false if it's still there, as when it's stuck in the camera's driver.
pub fn Capture.kill(self) -> Bool {
  claim exec.stop(_, :kill, _) called and orphans.signal(:kill) called
  claim result == (last Capture.is_gone returned true)

  _ = exec.stop(@child, :kill, 0s)
  orphans.signal(:kill)

  // An orphan takes a moment to die, so it gets a second, as the others did.
  for _ in 0..50 {
    if @is_gone() { return true }
    _ = tasks.sleep(20ms)
  }

  false
}
