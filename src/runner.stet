// The loop that starts and stops the command. It looks at the clock once a second and decides
// afresh, so a clock that's set or a machine that sleeps can't leave it acting on an old decision.
part runner/accounting, runner/launching, runner/stopping, runner/watching

import queue
import sockets
import tasks
import unix
import ./activity { Activity }
import ./capture { Capture, Launcher }
import ./clocks { Reading }
import ./ending { Ending }
import ./log
import ./orphans { Orphans }
import ./plan { Plan }
import ./recorder { Recorder }
import ./schedule { Seconds, Timing, is_allowed_throughout }
import ./signs { Latest, Signs }
import ./span { Second, Span }
import ./station { Station }
import ./vigil { Stretch, Vigil }
import ./wording
import ./writer { Batch, inbox }

type Phase =
  | idle
  | capturing(Capture, since: MonotonicTime)
  | closing(Capture, kill_at: MonotonicTime, stop: Stop)  // it was working, and was asked to stop
  | clearing(Capture, kill_at: MonotonicTime)  // it has failed, and isn't all gone
  | withdrawing  // a launch was given up, and isn't all gone

// Why a command is closing. That only matters for as long as it can still crash.
type Stop =
  | planned(closing_time: Span)  // the plan called for it
  | for_exit                     // only a signal to whiledark did
  | finishing                    // the command itself has ended or been killed, but isn't all gone

// The command's latest failure, and the pause that follows it.
data Setback { ending: Ending, pause: Seconds, retry_at: MonotonicTime }

pub type Runner {
  station: Station,
  launcher: read Launcher,
  signals: read sockets.SignalQueue,
  plan: Plan,
  last_step: Reading,
  recorder: Recorder = Recorder {},
  phase: Phase = :idle,
  setback: Setback? = none,
  vigil: Vigil? = none,  // while capturing, if a folder is watched
  seen: Signs = Signs {},
  exit_signal: unix.SignalKind? = none,
  has_recorded_plan: Bool = false,
}
  claim @plan.keeps_to(@station)
  claim @launcher.closing == @station.timing.closing
    and @launcher.stop_signal == @station.stop_signal

pub fn Runner.new(site: Station, launcher: Launcher, signals: sockets.SignalQueue) -> Runner {
  proved require launcher.closing == site.timing.closing
    and launcher.stop_signal == site.stop_signal

  now = clocks.read()
  tonight = plan.for_night(site, site.night_at(now.second))
  Runner { station: site, launcher, signals, plan: tonight, last_step: now }
}

// Returns the signal that told whiledark to exit, once nothing is left of the command.
pub fn Runner.run_until_signal(edit self) -> unix.SignalKind {
  require @phase is :idle and @vigil is none

  // A file or the log can hang, and the command would then run on through dawn or a blackout.
  claim never uses files except [Launcher.launch]
  claim never uses Log

  @begin_night()
  loop {
    @step(clocks.read())
    if @phase is :idle and @exit_signal is some(signal) {
      @recorder.add_rest_of_night(@station, @plan, @last_step.second, :stopped(signal.number))
      _ = queue.put(inbox, @batch())
      queue.close(inbox)
      return signal
    }

    // While the writer is held up, the records stay here.
    if queue.try_put(inbox, @batch()) { @recorder = Recorder {} }
    received = @signals.next(wait: @time_to_next_step())
    @exit_signal = @exit_signal else received
  }
}

fn Runner.time_to_next_step(self) -> Duration {
  // A command that only started once its stop was due is stopped at once.
  if @phase is :capturing(_, _) and @is_stop_due() { return 0s }
  to_next_second = time_to_end_of(@last_step.second)

  // The closer the looks, the better a last sign is told from what's written after an exit.
  if @vigil is not none { return min(to_next_second, signs.interval) }
  deadline = @next_deadline() else return to_next_second
  (deadline - Clock.monotonic()).clamp(0s, to_next_second)
}

// It may have ended already. A wait drops any part of a millisecond.
fn time_to_end_of(second: Second) -> Duration {
  (Moment.from_seconds(second + 1) - Clock.now() + 999us).clamp(0s, 1s)
}

// These needn't fall on a whole second, so they get a step of their own.
fn Runner.next_deadline(self) -> MonotonicTime? {
  if @phase is :closing(_, kill_at, _) | :clearing(_, kill_at) { return kill_at }

  // With a watch, a failure is found at any time, but a restart waits for a whole second to cover.
  if @station.watch is not none { return none }
  retry_at = try @setback?.retry_at
  if retry_at > @last_step.steady { retry_at } else { none }
}

spec fn Runner.has_vigil_if_needed(self) -> Bool {
  (@vigil is not none) == (@phase is :capturing(_, _) and @station.watch is not none)
}

spec fn Runner.was_held(self, stretch: Stretch) -> Bool {
  @vigil is some(kept) and kept.waiting.has(stretch)
}

fn Runner.step(edit self, now: Reading) {
  proved require @has_vigil_if_needed()
  claim @has_vigil_if_needed()

  spec closing = (old @station).timing.closing
  spec needed = (old @station).timing.shortest_run + closing
  spec may_go_on = old @exit_signal is none

  // With nothing running, it launches exactly when enough night remains and no pause is under way.
  claim if old @phase is :idle and @station.night_at(now.second) == (old @plan).night {
    (Launcher.launch called)
      == (may_go_on
        and is_allowed_throughout(@plan, now.second, now.second + needed)
        and not (old @setback is some(setback) and now.steady < setback.retry_at))
  }

  // A capture goes on exactly while more than its closing time is left, unless a signal has come.
  claim if old @phase is :capturing(_, _) and @phase is :capturing(_, _) | :closing(_, _, _) {
    if may_go_on and is_allowed_throughout(@plan, now.second, now.second + closing + 1) {
      @phase is :capturing(_, _) and not Capture.ask_to_close called
    } else {
      Capture.ask_to_close called
        and @phase is :closing(_, kill_at, _)
        and kill_at == now.steady + Duration.from_seconds(closing)
    }
  }

  // A silent command, or what one that has ended leaves behind, is asked to stop at once.
  claim if old @phase is :capturing(_, _) {
    (Capture.ending returned some(_) or Vigil.is_silent returned true)
      == (@phase is :idle | :clearing(_, _))
  }

  claim (Vigil.is_silent called)
    == (old @phase is :capturing(_, _)
      and @station.watch is not none
      and Capture.ending returned none)

  claim if old @phase is :capturing(_, _) and @phase is :clearing(_, kill_at) {
    last Capture.is_gone returned false
      and Capture.ask_to_close called
      and kill_at == now.steady + Duration.from_seconds(closing)
  }

  claim if @phase is :idle { Capture.ask_to_close never called }

  // It's only asked once. It's killed when the whole of that time has passed, and no sooner.
  claim Capture.ask_to_close.calls.size <= if old @phase is :capturing(_, _) { 1 } else { 0 }
  claim (Capture.kill called)
    == (old @phase is :closing(_, kill_at, _) | :clearing(_, kill_at)
      and now.steady >= kill_at
      and (Capture.ending returned none or Capture.is_gone returned false))
  claim if old @phase is :closing(_, kill_at, _) and @phase is not :idle {
    @phase is :closing(_, kept, _) and kept == kill_at
  }

  claim if old @phase is :clearing(_, kill_at) and @phase is not :idle {
    @phase is :clearing(_, kept) and kept == kill_at
  }

  // Time is only recorded as captured if the command was running before it, is seen to be running
  // after it, and the clocks kept step in between. With a watch, it's held first.
  spec elapsed = Span { from: min((old @last_step).second, now.second), to: now.second }
  spec was_steady = old @phase is :capturing(_, _) and clocks.lapse(old @last_step, now) is none
  claim before Recorder.add(_, _, entry) {
    if entry.activity is :capturing and (old @station).watch is none {
      was_steady and last Capture.ending returned none and entry.span.is_within(elapsed)
    }
  }

  claim if @vigil is some(kept) {
    every stretch in kept.waiting {
      (old self).was_held(stretch)
        or (was_steady
          and last Capture.ending returned none
          and stretch == Stretch { span: elapsed, ended_at: now.steady })
    }
  }

  // It's then only recorded once a sign has followed it, or the run has reached a planned stop or a
  // signal without having ended or been found silent.
  spec is_stopping =
    not (may_go_on and is_allowed_throughout(old @plan, now.second, now.second + closing + 1))
  claim before Recorder.add(_, _, entry) {
    if entry.activity is :capturing and old @vigil is some(kept) {
      (last Latest.get() returned seen and any stretch in kept.waiting {
        entry.span.is_within(stretch.span) and stretch.ended_at <= max(kept.alive_at, seen.alive_at)
      })
        or (is_stopping
          and last Capture.ending returned none
          and last Vigil.is_silent returned false
          and (kept.waiting.any(stretch => entry.span.is_within(stretch.span))
            or (was_steady and entry.span.is_within(elapsed))))
    }
  }

  // Only a sign that the watch has reported moves the time of the last one.
  claim if @vigil is some(kept) {
    match old @vigil {
      some(before) =>
        last Latest.get() returned seen and kept.alive_at == max(before.alive_at, seen.alive_at)
      none => last clocks.read() returned later and kept.alive_at == later.steady
    }
  }

  // However late a step is, it records no capture in daylight or a blackout.
  claim before Recorder.add(_, _, entry) {
    if entry.activity is :capturing {
      is_allowed_throughout(old @plan, entry.span.from, entry.span.to)
    }
  }

  // A command that's closing is followed until it ends or is killed, and whiledark's own kill is
  // never taken for a crash.
  claim if old @phase is :capturing(_, _) and @phase is :closing(_, _, stop) {
    stop is not :finishing
  }

  claim if old @phase is :closing(_, _, before) {
    (@phase is :closing(_, _, :planned(_) | :for_exit))
      == (before is not :finishing and Capture.ending returned none and Capture.kill never called)
  }

  claim before Recorder.add(_, _, entry) {
    if entry.activity is :crashed_while_closing(signal) {
      last Capture.ending returned some(:killed(cause))
        and cause == signal
        and signal != 15
        and signal != 2
        and Capture.kill never called
    }
  }

  // What the next step covers begins less than a second before the command was known to be running.
  claim after Launcher.launch(_, _, _, _) returned _ {
    last clocks.read() returned later and later.steady - @last_step.steady < 1s
  }

  // Time is only put down to daylight or a blackout if the plan allowed no capture in any of it.
  claim before Recorder.add(_, _, entry) {
    if entry.activity is :daylight | :blackout(_) {
      every second in entry.span.from..entry.span.to { not schedule.is_allowed(old @plan, second) }
    }
  }

  claim @last_step == now
    or (Launcher.launch called and last clocks.read() returned later and @last_step == later)

  // It moves on to a new night as soon as it's idle, and keeps nothing from the last one.
  claim if old @phase is :idle and may_go_on { @plan.night == @station.night_at(now.second) }

  claim if @plan != old @plan {
    @plan == plan.for_night(@station, @plan.night) and @setback is none and not @has_recorded_plan
  }

  // It never starts a second command, or loses track of one that may still be running.
  claim (Capture.ending called)
    == (old @phase is :capturing(_, _) | :closing(_, _, :planned(_) | :for_exit))
  claim if old @phase is :closing(_, _, _) | :clearing(_, _) {
    Capture.ending returned none or Capture.is_gone called
  }

  claim Launcher.launch.calls.size <= if old @phase is :idle { 1 } else { 0 }
  claim if Launcher.launch returned :started(_) { @phase is :capturing(_, _) }
  claim if Launcher.launch returned :given_up { @phase is :withdrawing }
  claim if old @phase is not :idle and @phase is :idle {
    if old @phase is :withdrawing {
      last Orphans.are_gone returned true
    } else {
      last Capture.is_gone returned true
    }
  }

  @announce_plan()

  // Looking first means that a second is only covered if the command was still there at its end.
  (was_idle, was_clearing) = (@phase is :idle, @phase is :clearing(_, _))
  @read_signs()
  @notice_ending(now)
  @account_for_step(now)

  match @phase {
    :idle => if was_idle and @exit_signal is none { @step_idle(now) }
    :capturing(_, _) => if @is_stop_due() { @begin_closing(now) }
    :closing(_, kill_at, _) => if now.steady >= kill_at { @kill_while_closing(now) }
    :clearing(_, kill_at) => if was_clearing and now.steady >= kill_at { @kill_while_clearing() }
    :withdrawing => orphans.signal(:kill)
  }
}

fn Runner.step_idle(edit self, now: Reading) {
  night = @station.night_at(now.second)
  if night == @plan.night { return @launch_if_due(now) }

  @plan = plan.for_night(@station, night)
  @begin_night()
}

fn Runner.begin_night(edit self) {
  @setback = none
  @has_recorded_plan = false
  log.line(wording.headline(@plan, @station.zone))
}

fn Runner.batch(self) -> Batch {
  is_over = @plan.is_over(@station, @last_step.second)
  finished = if is_over { @plan.night } else { @station.night_before(@plan.night) }
  Batch { news: @recorder, finished }
}
