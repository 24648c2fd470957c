// One night's window, and the parts of it in which capture isn't allowed.
import json { Json }
import time { Date }
import ./span { Second, Span, seconds_per_day }
import ./station { Station }

pub data Blackout is Json { span: Span, reason: Text }

// From dusk to dawn.
pub type Window = Span where 0 < it.to - it.from <= seconds_per_day

// A date with no darkness has no window.
pub data Plan is Json { night: Date, window: Window?, blackouts: List<Blackout> = [] }

pub fn for_night(station: Station, night: Date) -> Plan {
  dark = station.sky.dark_spans(station.noon_to_noon(night))
  (some(first), some(last)) = (dark.first(), dark.last()) else return Plan { night, window: none }
  window = Span { from: first.from, to: last.to }

  // At the edge of the polar night, the sun can come too high for a while after it has been dark.
  var blackouts = List<Blackout>()
  for i in 1..dark.size {
    span = Span { from: dark[i - 1].to, to: dark[i].from }
    blackouts.push(Blackout { span, reason: "the sun is too high" })
  }

  for rule in station.blackouts {
    for span in rule.period.spans(window, station.zone) {
      blackouts.push(Blackout { span, reason: rule.reason })
    }
  }

  blackouts.sort_by(blackout => blackout.span.from)
  Plan { night, window, blackouts }
}

// Returns the plan for the night that's under way, or after dawn for the next one.
pub fn upcoming(station: Station, now: Second) -> Plan {
  night = station.night_at(now)
  current = for_night(station, night)
  if not current.is_over(station, now) { return current }
  for_night(station, station.night_after(night))
}

// A night is over at dawn, or if it has no darkness, at solar midnight.
pub fn Plan.end(self, station: Station) -> Second {
  @window?.to else station.noon_to_noon(@night).from + seconds_per_day / 2
}

pub fn Plan.is_over(self, station: Station, now: Second) -> Bool { now >= @end(station) }
