// What `Runner.step` is proved to do. None of this runs. `prior` is the runner before the step, and
// `next` is the runner after it. The calls that a rule asks about are those made during that step,
// and `entry` is one that the step is about to record.
part of runner

// There's a vigil just while a watched command is capturing. Each step leaves that so for the next.
spec fn Runner.has_vigil_if_needed(self) -> Bool {
  (@vigil is not none) == (@phase is :capturing(_, _) and @station.watch is not none)
}

// Starts

// With nothing running, it launches exactly when enough night remains and no pause is under way.
spec fn launches_exactly_when_due(prior: Runner, next: Runner, now: Reading) -> Bool {
  needed = prior.station.timing.shortest_run + prior.station.timing.closing
  if prior.phase is :idle and next.station.night_at(now.second) == prior.plan.night {
    (Launcher.launch called)
      == (prior.exit_signal is none
        and is_allowed_throughout(next.plan, now.second, now.second + needed)
        and not (prior.setback is some(setback) and now.steady < setback.retry_at))
  }
}

// It moves on to a new night as soon as it's idle, unless it has been told to exit.
spec fn moves_on_when_idle(prior: Runner, next: Runner, now: Reading) -> Bool {
  if prior.phase is :idle and prior.exit_signal is none {
    next.plan.night == next.station.night_at(now.second)
  }
}

// A new night gets its own plan, and keeps nothing from the last one.
spec fn begins_each_night_afresh(prior: Runner, next: Runner) -> Bool {
  if next.plan != prior.plan {
    next.plan == plan.for_night(next.station, next.plan.night)
      and next.setback is none
      and not next.has_recorded_plan
  }
}

// One capture at a time

// It never starts a second command.
spec fn launches_only_when_idle(prior: Runner) -> Bool {
  Launcher.launch.calls.size <= if prior.phase is :idle { 1 } else { 0 }
}

// It keeps track of whatever a launch may have left running.
spec fn follows_every_launch(next: Runner) -> Bool {
  (if Launcher.launch returned :started(_) { next.phase is :capturing(_, _) })
    and (if Launcher.launch returned :given_up { next.phase is :withdrawing })
}

// Each step asks whether the command itself has ended, until it has, or has been killed.
spec fn looks_until_the_command_ends(prior: Runner) -> Bool {
  (Capture.ending called)
    == (prior.phase is :capturing(_, _) | :closing(_, _, :planned(_) | :for_exit))
}

// After a stop signal, each step either sees the command running or asks whether it's all gone.
spec fn looks_for_what_is_left(prior: Runner) -> Bool {
  if prior.phase is :closing(_, _, _) | :clearing(_, _) {
    Capture.ending returned none or Capture.is_gone called
  }
}

// It's only free to launch again once the system has said that nothing is left of the last launch.
spec fn is_idle_only_once_all_is_gone(prior: Runner, next: Runner) -> Bool {
  if prior.phase is not :idle and next.phase is :idle {
    if prior.phase is :withdrawing {
      last Orphans.are_gone returned true
    } else {
      last Capture.is_gone returned true
    }
  }
}

// Stops

// A capture goes on exactly while more than its closing time is left, unless a signal has come.
spec fn stops_exactly_when_due(prior: Runner, next: Runner, now: Reading) -> Bool {
  closing = prior.station.timing.closing
  if prior.phase is :capturing(_, _) and next.phase is :capturing(_, _) | :closing(_, _, _) {
    if prior.exit_signal is none
        and is_allowed_throughout(next.plan, now.second, now.second + closing + 1) {
      next.phase is :capturing(_, _) and not Capture.ask_to_close called
    } else {
      Capture.ask_to_close called
        and next.phase is :closing(_, kill_at, _)
        and kill_at == now.steady + Duration.from_seconds(closing)
    }
  }
}

// Each step checks a watched command for silence, as long as it's capturing and hasn't ended.
spec fn looks_for_silence(prior: Runner, next: Runner) -> Bool {
  (Vigil.is_silent called)
    == (prior.phase is :capturing(_, _)
      and next.station.watch is not none
      and Capture.ending returned none)
}

// A capture is taken to have failed exactly when the command has ended or is found silent.
spec fn clears_exactly_after_a_failure(prior: Runner, next: Runner) -> Bool {
  if prior.phase is :capturing(_, _) {
    (Capture.ending returned some(_) or Vigil.is_silent returned true)
      == (next.phase is :idle | :clearing(_, _))
  }
}

// A silent command, or what one that has ended leaves behind, is asked to stop at once, and gets
// the whole closing time.
spec fn stops_what_a_failure_leaves(prior: Runner, next: Runner, now: Reading) -> Bool {
  if prior.phase is :capturing(_, _) and next.phase is :clearing(_, kill_at) {
    last Capture.is_gone returned false
      and Capture.ask_to_close called
      and kill_at == now.steady + Duration.from_seconds(prior.station.timing.closing)
  }
}

// The stop signal is only sent as a capture ends, and not if nothing is left of it.
spec fn asks_to_stop_only_once(prior: Runner, next: Runner) -> Bool {
  Capture.ask_to_close.calls.size <= (if prior.phase is :capturing(_, _) { 1 } else { 0 })
    and (if next.phase is :idle { Capture.ask_to_close never called })
}

// Once the stop signal is sent, nothing shortens or extends the closing time.
spec fn keeps_the_time_of_the_kill(prior: Runner, next: Runner) -> Bool {
  if next.phase is not :idle {
    match prior.phase {
      :closing(_, kill_at, _) => next.phase is :closing(_, kept, _) and kept == kill_at
      :clearing(_, kill_at) => next.phase is :clearing(_, kept) and kept == kill_at
      else => true
    }
  }
}

// What's still there is killed when the whole of that time has passed, and no sooner.
spec fn kills_exactly_when_due(prior: Runner, now: Reading) -> Bool {
  (Capture.kill called)
    == (prior.phase is :closing(_, kill_at, _) | :clearing(_, kill_at)
      and now.steady >= kill_at
      and (Capture.ending returned none or Capture.is_gone returned false))
}

// Coverage

// The seconds since the last step. There are none if the clock was set back.
spec fn Runner.seconds_until(self, now: Reading) -> Span {
  Span { from: min(@last_step.second, now.second), to: now.second }
}

// Whether the command was capturing before those seconds, is seen to be running after them, and the
// clocks kept step in between.
spec fn Runner.saw_running_until(self, now: Reading) -> Bool {
  @phase is :capturing(_, _)
    and clocks.lapse(@last_step, now) is none
    and last Capture.ending returned none
}

// However late a step is, it records no capture in daylight or a blackout.
spec fn covers_only_what_the_plan_allows(prior: Runner, entry: Entry) -> Bool {
  if entry.activity is :capturing {
    is_allowed_throughout(prior.plan, entry.span.from, entry.span.to)
  }
}

// Without a watch, it only records as captured the seconds through which it saw the command run.
spec fn covers_only_what_it_saw_running(prior: Runner, now: Reading, entry: Entry) -> Bool {
  if entry.activity is :capturing and prior.station.watch is none {
    prior.saw_running_until(now) and entry.span.is_within(prior.seconds_until(now))
  }
}

// With a watch, such seconds are held back first, and no others ever are.
spec fn holds_only_what_it_saw_running(prior: Runner, next: Runner, now: Reading) -> Bool {
  if next.vigil is some(kept) {
    every stretch in kept.waiting {
      (prior.vigil is some(earlier) and earlier.waiting.has(stretch))
        or (prior.saw_running_until(now)
          and stretch == Stretch { span: prior.seconds_until(now), ended_at: now.steady })
    }
  }
}

// They're then only recorded as captured once a sign has followed them, or the run has reached a
// planned stop or a signal without having ended or been found silent.
spec fn covers_only_what_is_confirmed(prior: Runner, now: Reading, entry: Entry) -> Bool {
  is_stopping = prior.exit_signal is not none
    or not is_allowed_throughout(
      prior.plan,
      now.second,
      now.second + prior.station.timing.closing + 1,
    )
  if entry.activity is :capturing and prior.vigil is some(kept) {
    (last Latest.get() returned seen and any stretch in kept.waiting {
      entry.span.is_within(stretch.span) and stretch.ended_at <= max(kept.alive_at, seen.alive_at)
    })
      or (is_stopping
        and last Capture.ending returned none
        and last Vigil.is_silent returned false
        and (kept.waiting.any(stretch => entry.span.is_within(stretch.span))
          or (prior.saw_running_until(now) and entry.span.is_within(prior.seconds_until(now)))))
  }
}

// Only a sign that the watch has reported moves the time of the last one, which begins as the
// launch's.
spec fn invents_no_sign(prior: Runner, next: Runner) -> Bool {
  if next.vigil is some(kept) {
    match prior.vigil {
      some(earlier) =>
        last Latest.get() returned seen and kept.alive_at == max(earlier.alive_at, seen.alive_at)
      none => last clocks.read() returned later and kept.alive_at == later.steady
    }
  }
}

// The next step counts from this one's reading of the clocks, or from the one after its launch.
spec fn goes_on_from_a_real_reading(next: Runner, now: Reading) -> Bool {
  next.last_step == now
    or (Launcher.launch called and last clocks.read() returned later and next.last_step == later)
}

// What the next step covers begins less than a second before the command was known to be running.
// This doesn't use `quick_launch`, so that a change to that can't loosen the rule.
spec fn counts_from_the_real_start(next: Runner) -> Bool {
  last clocks.read() returned later and later.steady - next.last_step.steady < 1s
}

// Causes

// Time is only put down to daylight or a blackout if the plan allowed no capture in any of it.
spec fn blames_the_plan_only_for_what_it_forbids(prior: Runner, entry: Entry) -> Bool {
  if entry.activity is :daylight | :blackout(_) {
    every second in entry.span.from..entry.span.to { not schedule.is_allowed(prior.plan, second) }
  }
}

// A command that's closing is followed until it ends or is killed, so that a crash can be seen.
spec fn follows_a_command_as_it_closes(prior: Runner, next: Runner) -> Bool {
  match prior.phase {
    :capturing(_, _) => next.phase is not :closing(_, _, :finishing)
    :closing(_, _, stop) => (next.phase is :closing(_, _, :planned(_) | :for_exit))
      == (stop is not :finishing and Capture.ending returned none and Capture.kill never called)
    else => true
  }
}

// A crash while closing is only recorded if the command was seen to die of that signal. SIGTERM
// (15), SIGINT (2) and whiledark's own kill are never taken for one.
spec fn blames_only_a_real_crash(entry: Entry) -> Bool {
  if entry.activity is :crashed_while_closing(signal) {
    last Capture.ending returned some(:killed(cause))
      and cause == signal
      and signal != 15
      and signal != 2
      and Capture.kill never called
  }
}
