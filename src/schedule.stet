// When capture may start, and when it has to stop.
import ./plan { Plan }
import ./span { Second, seconds_per_day }

pub type Seconds = Int where 1 <= it <= seconds_per_day, "must be 1 to 86400"

// How long a command may go without a sign of life.
pub type Silence = Int where 5 <= it <= seconds_per_day, "must be 5 to 86400"

// `shortest_run` is the least capture that's worth a start. `closing` is how long the command gets
// to close its files.
pub data Timing { shortest_run: Seconds = usual_shortest_run, closing: Seconds = usual_closing }

pub const usual_shortest_run = 300
pub const usual_closing = 60
pub const usual_silence = 120

pub type Decision = start(stop_at: Second) | wait(Obstacle)
pub type Obstacle = daylight | blackout | closing_time | too_little_left

const first_pause = 5
const longest_pause = 300

// A command that has run for this long was working, so its earlier failures no longer count.
const steady_run = 60

pub spec fn is_allowed(plan: Plan, second: Int) -> Bool {
  plan.window is some(window)
    and window.from <= second < window.to
    and every blackout in plan.blackouts { not (blackout.span.from <= second < blackout.span.to) }
}

pub spec fn is_allowed_throughout(plan: Plan, from: Int, to: Int) -> Bool {
  every second in from..to { is_allowed(plan, second) }
}

// Returns the first second from `now` on at which capture isn't allowed.
fn allowed_until(plan: Plan, now: Second) -> Second {
  claim result >= now and is_allowed_throughout(plan, now, result) and not is_allowed(plan, result)

  window = plan.window else return now
  if not window.has(now) { return now }

  var until = window.to
  for blackout in plan.blackouts {
    if blackout.span.clipped(now, until) is some(ahead) { until = ahead.from }
  }

  until
}

pub fn allows(plan: Plan, second: Second) -> Bool {
  claim result == is_allowed(plan, second)

  allowed_until(plan, second) > second
}

// Says whether to start the command now, if it isn't running.
pub fn decide(plan: Plan, timing: Timing, now: Second) -> Decision {
  // It starts exactly when there's room for the shortest run and for closing its files.
  claim (result is :start(_))
    == is_allowed_throughout(plan, now, now + timing.shortest_run + timing.closing)

  // It has all of its closing time before dawn or a blackout, and isn't stopped any sooner.
  claim if result is :start(stop_at) {
    stop_at >= now + timing.shortest_run
      and is_allowed_throughout(plan, now, stop_at + timing.closing)
      and not is_allowed(plan, stop_at + timing.closing)
  }

  claim (result is :wait(:daylight | :blackout)) == not is_allowed(plan, now)

  // The harms: a launch on a date with no darkness, or during a blackout.
  claim if plan.window is none { result is :wait(_) }
  claim if plan.blackouts.any(blackout => blackout.span.has(now)) { result is :wait(_) }

  if not (plan.window is some(window) and window.has(now)) { return :wait(:daylight) }
  until = allowed_until(plan, now)
  if until == now { return :wait(:blackout) }

  stop_at = until - timing.closing
  if stop_at <= now { return :wait(:closing_time) }
  if stop_at - now < timing.shortest_run { return :wait(:too_little_left) }
  :start(stop_at)
}

// Says whether a command that's running has to be stopped now. This asks the plan again, and
// doesn't go by the `stop_at` of its start, since the clock may have been set in between.
pub fn must_stop(plan: Plan, timing: Timing, now: Second) -> Bool {
  claim result == not is_allowed_throughout(plan, now, now + timing.closing + 1)

  allowed_until(plan, now) - now <= timing.closing
}

// Returns how many seconds to wait before a restart. It doubles while the command keeps failing
// quickly, as it does when the camera is unplugged.
pub fn next_pause(last_pause: Seconds?, ran_for: Int) -> Seconds {
  claim 5 <= result <= 300
  claim if last_pause is none or ran_for >= 60 { result == 5 }
  claim if last_pause is some(pause) and pause >= 5 and ran_for < 60 {
    result == min(2 * pause, 300)
  }

  if last_pause is some(pause) and ran_for < steady_run {
    (pause * 2).clamp(first_pause, longest_pause)
  } else {
    first_pause
  }
}
