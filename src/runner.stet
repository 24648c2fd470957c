// The loop that starts and stops the command. It looks at the clock once a second and decides
// afresh, so a clock that's set or a machine that sleeps can't leave it acting on an old decision.
import sockets
import system
import unix
import ./capture { Capture, Launcher }
import ./ending { Ending }
import ./plan { Plan }
import ./schedule { Seconds }
import ./span { Second }
import ./station { Station }
import ./wording

// Times of day come from the wall clock, and lengths of time from the steady one.
data Reading { second: Second, steady: MonotonicTime }

type Phase =
  | idle
  | capturing(Capture, since: MonotonicTime)
  | closing(Capture, kill_at: MonotonicTime)

// The command's latest failure, and the pause that follows it.
data Setback { ending: Ending, pause: Seconds, retry_at: MonotonicTime }

type Runner {
  station: Station,
  launcher: Launcher,
  plan: Plan,
  phase: Phase = :idle,
  setback: Setback? = none,
  exit_signal: unix.SignalKind? = none,
}

fn read_clocks() -> Reading {
  Reading { second: Clock.now().seconds(), steady: Clock.monotonic() }
}

fn log(message: Str) { Log.line("{system.unquoted_line(message)}") }

// Runs until a signal arrives and the command has closed its files. Returns that signal.
pub fn run(site: Station, take launcher: Launcher) -> unix.SignalKind {
  tonight = plan.for_night(site, site.night_at(read_clocks().second))
  var runner = Runner { station: site, launcher, plan: tonight }
  sockets.receive_signals([:term, :int, :hup], signals => runner.run_until_signal(signals))
}

fn Runner.run_until_signal(edit self, signals: sockets.SignalQueue) -> unix.SignalKind {
  @begin_night()
  loop {
    @step(read_clocks())
    if @phase is :idle and @exit_signal is some(signal) { return signal }

    received = signals.next(wait: @time_to_next_step())
    @exit_signal = @exit_signal else received
  }
}

fn Runner.time_to_next_step(self) -> Duration {
  now = Clock.now()
  to_next_second = now.round_down(1s) + 1s - now
  :closing(_, kill_at) = @phase else return to_next_second
  (kill_at - Clock.monotonic()).clamp(0s, to_next_second)
}

fn Runner.begin_night(edit self) {
  @setback = none
  log(wording.headline(@plan, @station.zone))
}

fn Runner.step(edit self, now: Reading) {
  match @phase {
    :idle => @step_idle(now)
    :capturing(running, since) => if running.ending() is some(ending) {
      @note_failure(ending, (now.steady - since).seconds(), now)
    } else if @exit_signal is not none or schedule.must_stop(@plan, @station.timing, now.second) {
      @begin_closing(now)
    }
    :closing(running, kill_at) => if running.ending() is not none {
      log("capture has stopped")
      @phase = :idle
    } else if now.steady >= kill_at and running.kill() {
      log("the command didn't close in time, so it was killed")
      @phase = :idle
    }
  }
}

fn Runner.step_idle(edit self, now: Reading) {
  if @exit_signal is not none { return }

  night = @station.night_at(now.second)
  if night != @plan.night {
    @plan = plan.for_night(@station, night)
    return @begin_night()
  }

  :start(stop_at) = schedule.decide(@plan, @station.timing, now.second) else return
  if @setback is some(setback) and now.steady < setback.retry_at { return }

  started = @launcher.launch(@plan, now.second, stop_at) catch ending {
    return @note_failure(ending, 0, now)
  }

  @phase = :capturing(started, now.steady)
  log("capturing until {wording.clock_time(stop_at, @station.zone)}")
}

fn Runner.note_failure(edit self, ending: Ending, ran_for: Int, now: Reading) {
  log(ending.describe())
  pause = schedule.next_pause(@setback?.pause, ran_for)
  @setback = Setback { ending, pause, retry_at: now.steady + Duration.from_seconds(pause) }
  @phase = :idle
}

// The command gets all of its closing time even if this comes late, as after the machine has slept
// past dawn, since cutting it short could lose the night's files.
fn Runner.begin_closing(edit self, now: Reading) {
  :capturing(running, _) = replace(edit @phase, :idle) else panic("only a capture is closed")
  running.ask_to_close()
  @phase = :closing(running, now.steady + Duration.from_seconds(@station.timing.closing))
  @setback = none
}
