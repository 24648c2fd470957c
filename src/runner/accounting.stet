// Decides what each second is put down to. The recorder then chooses the journal that it goes in.
part of runner

// The seconds between two readings of the clocks, and why they can't be vouched for, if they can't.
data Elapsed { span: Span, lapse: Activity? }

// What whiledark saw during some seconds. With the plan, that gives each of them its activity.
type Observed =
  | working  // the command was running, and with a watch, wasn't then found to have failed
  | not_working
  | exiting(unix.SignalKind)  // it wasn't working, and whiledark had been told to exit

// Begins the night's journal with its plan, once. Settings that are changed after dawn mustn't
// alter the night that's over, so that gets no plan.
fn Runner.announce_plan(edit self) {
  if @has_recorded_plan or @plan.is_over(@station, @last_step.second) { return }

  @has_recorded_plan = true
  @recorder.add_plan(@plan)
  @recorder.add_rest_of_night(@station, @plan, @last_step.second, :interrupted)
}

// Accounts for the time since the last step, by the phase as it is now.
fn Runner.account_for_step(edit self, now: Reading) {
  Elapsed { span, lapse } = @advance_to(now) else return
  if lapse is some(cause) {
    return @recorder.add_across_noon(@station, @plan, span, cause)
  }

  match @phase {
    :capturing(_, _) => if edit @vigil is some(kept) {
      // The journal can't take back a capture, so these seconds wait for a sign.
      kept.hold(Stretch { span, ended_at: now.steady })
    } else {
      @account_for_each_second(span, :working)
    }
    :closing(_, _, _) => {
      cause: Activity = if @exit_signal is some(signal) {
        :stopped(signal.number)
      } else {
        :closing
      }

      @recorder.add_across_noon(@station, @plan, span, cause)
    }
    :idle | :clearing(_, _) | :withdrawing => match @exit_signal {
      some(signal) => @account_for_each_second(span, :exiting(signal))
      none => @account_for_each_second(span, :not_working)
    }
  }
}

// Makes a gap of the time that a launch took, so that the next step only covers what comes after
// it.
fn Runner.account_for_slow_launch(edit self, now: Reading) {
  Elapsed { span, lapse } = @advance_to(now) else return
  cause: Activity = if lapse is some(:clock_jumped) { :clock_jumped } else { :starting }
  @recorder.add_across_noon(@station, @plan, span, cause)
}

// Returns none if the clock shows the same second as at the last step, or has been set back.
fn Runner.advance_to(edit self, now: Reading) -> Elapsed? {
  before = replace(edit @last_step, now)
  if now.second <= before.second { return none }
  Elapsed { span: Span { from: before.second, to: now.second }, lapse: clocks.lapse(before, now) }
}

// A late step may have passed dusk, dawn or the edge of a blackout, so each second is taken by
// itself.
fn Runner.account_for_each_second(edit self, span: Span, observed: Observed) {
  for second in span.from..span.to {
    activity = @activity_at(second, observed)
    @recorder.add_across_noon(@station, @plan, Span { from: second, to: second + 1 }, activity)
  }
}

fn Runner.activity_at(self, second: Second, observed: Observed) -> Activity {
  claim (result is :capturing) == (observed is :working and schedule.is_allowed(@plan, second))
  claim if result is :daylight | :blackout(_) {
    observed is :not_working and not schedule.is_allowed(@plan, second)
  }

  match observed {
    // If whiledark was held up, the command may have run on through a blackout. That's no capture.
    :working => if schedule.allows(@plan, second) { :capturing } else { :stalled }
    :not_working => @obstacle_at(second)
    :exiting(signal) => :stopped(signal.number)
  }
}

// Returns why the command isn't started at that second.
fn Runner.obstacle_at(self, second: Second) -> Activity {
  if @station.night_at(second) != @plan.night {
    if @phase is :clearing(_, _) and @setback is some(setback) {
      return :awaiting_restart(setback.ending)
    }

    return :starting
  }

  match (schedule.decide(@plan, @station.timing, second), @setback?.ending) {
    (:wait(:daylight), _) => :daylight
    (:wait(:blackout), _) => :blackout("")
    (:wait(:closing_time | :too_little_left), some(ending)) => :too_late_to_restart(ending)
    (:wait(:closing_time), none) => :closing
    (:wait(:too_little_left), none) => :too_late_to_start
    (:start(_), some(ending)) => :awaiting_restart(ending)
    (:start(_), none) => :starting
  }
}
