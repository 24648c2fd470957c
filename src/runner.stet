// The loop that starts and stops the command. It decides afresh at least once a second, so a clock
// that's set or a machine that sleeps can't leave it acting on an old decision. This file has its
// state and its step, and each of a step's jobs has a part in runner/.
part runner/accounting, runner/launching, runner/rules, runner/stopping, runner/watching

import queue
import sockets
import tasks
import unix
import ./activity { Activity, Entry }
import ./capture { Capture, Launcher }
import ./clocks { Reading }
import ./ending { Ending }
import ./log
import ./orphans { Orphans }
import ./plan { Plan }
import ./recorder { Recorder }
import ./schedule { Seconds, Timing, is_allowed_throughout }
import ./signs { Latest, Signs }
import ./span { Second, Span }
import ./station { Station }
import ./vigil { Stretch, Vigil }
import ./wording
import ./writer { Batch, inbox }

type Phase =
  | idle
  | capturing(Capture, since: MonotonicTime)
  | closing(Capture, kill_at: MonotonicTime, stop: Stop)  // it was working, and was asked to stop
  | clearing(Capture, kill_at: MonotonicTime)  // it has failed, and isn't all gone
  | withdrawing  // a launch was given up, and isn't all gone

// Why a command is closing. That only matters for as long as it can still crash.
type Stop =
  | planned(closing_time: Span)  // the plan called for it
  | for_exit                     // only a signal to whiledark did
  | finishing                    // the command itself has ended or been killed, but isn't all gone

// The command's latest failure, and the pause that follows it.
data Setback { ending: Ending, pause: Seconds, retry_at: MonotonicTime }

pub type Runner {
  station: Station,
  launcher: read Launcher,
  signals: read sockets.SignalQueue,
  plan: Plan,
  last_step: Reading,
  recorder: Recorder = Recorder {},
  phase: Phase = :idle,
  setback: Setback? = none,
  vigil: Vigil? = none,  // while capturing, if a folder is watched
  seen: Signs = Signs {},
  exit_signal: unix.SignalKind? = none,
  has_recorded_plan: Bool = false,
}
  claim @plan.keeps_to(@station)
  claim @launcher.closing == @station.timing.closing
    and @launcher.stop_signal == @station.stop_signal

pub fn Runner.new(site: Station, launcher: Launcher, signals: sockets.SignalQueue) -> Runner {
  proved require launcher.closing == site.timing.closing
    and launcher.stop_signal == site.stop_signal
  claim identical(result.station, site)

  now = clocks.read()
  tonight = plan.for_night(site, site.night_at(now.second))
  Runner { station: site, launcher, signals, plan: tonight, last_step: now }
}

// Returns the signal that told whiledark to exit, once nothing is left of the command.
pub fn Runner.run_until_signal(edit self) -> unix.SignalKind {
  require @phase is :idle and @vigil is none

  // A file or the log can hang, and the command would then run on through dawn or a blackout.
  claim never uses files except [Launcher.launch]
  claim never uses Log

  @begin_night()
  loop {
    @step(clocks.read())
    if @phase is :idle and @exit_signal is some(signal) {
      @recorder.add_rest_of_night(@station, @plan, @last_step.second, :stopped(signal.number))
      _ = queue.put(inbox, @batch())
      queue.close(inbox)
      return signal
    }

    // While the writer is held up, the records stay here.
    if queue.try_put(inbox, @batch()) { @recorder = Recorder {} }
    received = @signals.next(wait: @time_to_next_step())
    @exit_signal = @exit_signal else received
  }
}

fn Runner.time_to_next_step(self) -> Duration {
  // A command that only started once its stop was due is stopped at once.
  if @phase is :capturing(_, _) and @is_stop_due() { return 0s }
  to_next_second = time_to_end_of(@last_step.second)

  // The closer the looks, the better a last sign is told from what's written after an exit.
  if @vigil is not none { return min(to_next_second, signs.interval) }
  deadline = @next_deadline() else return to_next_second
  (deadline - Clock.monotonic()).clamp(0s, to_next_second)
}

// It may have ended already. A wait drops any part of a millisecond.
fn time_to_end_of(second: Second) -> Duration {
  (Moment.from_seconds(second + 1) - Clock.now() + 999us).clamp(0s, 1s)
}

// These needn't fall on a whole second, so they get a step of their own.
fn Runner.next_deadline(self) -> MonotonicTime? {
  if @phase is :closing(_, kill_at, _) | :clearing(_, kill_at) { return kill_at }

  // With a watch, a failure is found at any time, but a restart waits for a whole second to cover.
  if @station.watch is not none { return none }
  retry_at = try @setback?.retry_at
  if retry_at > @last_step.steady { retry_at } else { none }
}

// runner/rules.stet spells out and explains each of these claims, in the same order.
fn Runner.step(edit self, now: Reading) {
  spec prior = old self
  proved require @has_vigil_if_needed()
  claim @has_vigil_if_needed()

  // Starts
  claim launches_exactly_when_due(prior, self, now)
  claim moves_on_when_idle(prior, self, now)
  claim begins_each_night_afresh(prior, self)

  // One capture at a time
  claim launches_only_when_idle(prior)
  claim follows_every_launch(self)
  claim looks_until_the_command_ends(prior)
  claim looks_for_what_is_left(prior)
  claim is_idle_only_once_all_is_gone(prior, self)

  // Stops
  claim stops_exactly_when_due(prior, self, now)
  claim looks_for_silence(prior, self)
  claim clears_exactly_after_a_failure(prior, self)
  claim stops_what_a_failure_leaves(prior, self, now)
  claim asks_to_stop_only_once(prior, self)
  claim keeps_the_time_of_the_kill(prior, self)
  claim kills_exactly_when_due(prior, now)

  // Coverage
  claim before Recorder.add(_, _, entry) { covers_only_what_the_plan_allows(prior, entry) }
  claim before Recorder.add(_, _, entry) { covers_only_what_it_saw_running(prior, now, entry) }
  claim holds_only_what_it_saw_running(prior, self, now)
  claim before Recorder.add(_, _, entry) { covers_only_what_is_confirmed(prior, now, entry) }
  claim invents_no_sign(prior, self)
  claim goes_on_from_a_real_reading(self, now)
  claim after Launcher.launch(_, _, _, _) returned _ { counts_from_the_real_start(self) }

  // Causes
  claim before Recorder.add(_, _, entry) { blames_the_plan_only_for_what_it_forbids(prior, entry) }
  claim follows_a_command_as_it_closes(prior, self)
  claim before Recorder.add(_, _, entry) { blames_only_a_real_crash(entry) }

  @announce_plan()

  // Looking first means that a second is only covered if the command was still there at its end.
  (was_idle, was_clearing) = (@phase is :idle, @phase is :clearing(_, _))
  @read_signs()
  @notice_ending(now)
  @account_for_step(now)

  match @phase {
    :idle => if was_idle and @exit_signal is none { @step_idle(now) }
    :capturing(_, _) => if @is_stop_due() { @begin_closing(now) }
    :closing(_, kill_at, _) => if now.steady >= kill_at { @kill_while_closing(now) }
    :clearing(_, kill_at) => if was_clearing and now.steady >= kill_at { @kill_while_clearing() }
    :withdrawing => orphans.signal(:kill)
  }
}

fn Runner.step_idle(edit self, now: Reading) {
  night = @station.night_at(now.second)
  if night == @plan.night { return @launch_if_due(now) }

  @plan = plan.for_night(@station, night)
  @begin_night()
}

fn Runner.begin_night(edit self) {
  @setback = none
  @has_recorded_plan = false
  log.line(wording.headline(@plan, @station.zone))
}

fn Runner.batch(self) -> Batch {
  is_over = @plan.is_over(@station, @last_step.second)
  finished = if is_over { @plan.night } else { @station.night_before(@plan.night) }
  Batch { news: @recorder, finished }
}
