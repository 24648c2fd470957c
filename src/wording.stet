// Plans, as people read them.
import zone { Zone }
import ./activity { Activity }
import ./plan { Plan }
import ./span { Second, Span }

// Formats a number of seconds, as in 9h 05m 00s.
pub fn length(seconds: Int) -> Text {
  (hours, minutes, rest) = (seconds / 3600, seconds / 60 % 60, seconds % 60)
  if hours > 0 { return "{hours}h {minutes.zero_pad(2)}m {rest.zero_pad(2)}s" }
  if minutes > 0 { "{minutes}m {rest.zero_pad(2)}s" } else { "{rest}s" }
}

// The zone's abbreviation tells apart the two passes of an hour that's repeated.
pub fn clock_time(second: Second, local: Zone) -> Text {
  local.format("%H:%M:%S %Z", Moment.from_seconds(second))
}

pub fn from_to(span: Span, local: Zone) -> Text {
  "{clock_time(span.from, local)} to {clock_time(span.to, local)}"
}

pub fn headline(plan: Plan, local: Zone) -> Text {
  window = plan.window else return "Night of {plan.night}: no darkness"
  "Night of {plan.night}: dark from {from_to(window, local)} ({length(window.seconds())})"
}

pub fn describe_plan(plan: Plan, local: Zone) -> Text {
  var text = "{headline(plan, local)}\n"
  for blackout in plan.blackouts {
    text.add("  {from_to(blackout.span, local)}  {Activity.blackout(blackout.reason).describe()}\n")
  }

  text
}

expect length(0) == "0s"
expect length(61) == "1m 01s"
expect length(86_400) == "24h 00m 00s"
