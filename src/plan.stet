// One night's window, and the parts of it in which capture isn't allowed.
import json { Json }
import time { Date }
import ./period { Occurrence, is_in }
import ./schedule
import ./span { Second, Span, covers, seconds_per_day }
import ./station { Station }

// From dusk to dawn.
pub type Window = Span where 0 < it.to - it.from <= seconds_per_day

// A date with no darkness has no window.
pub data Plan is Json { night: Date, window: Window?, blackouts: List<Occurrence> = [] }

// Whether capture is only allowed in the dark of the plan's own night, and outside the blackouts.
pub spec fn Plan.keeps_to(self, station: Station) -> Bool {
  every second: Int {
    if schedule.is_allowed(self, second) {
      station.noon_to_noon(@night).has(second)
        and station.sky.was_lately(true, second)
        and not station.is_blacked_out(second)
    }
  }
}

pub fn for_night(station: Station, night: Date) -> Plan {
  spec darkness = station.sky.dark_spans(station.noon_to_noon(night))
  claim result.night == night and result.keeps_to(station)

  // The window runs from the night's first darkness to its last, whatever the blackouts are.
  claim match result.window {
    some(window) => window.from == darkness.first()?.from and window.to == darkness.last()?.to
    none => darkness.is_empty()
  }

  // Capture is allowed at just those dark seconds that are in none of the station's blackouts.
  claim every second: Int {
    schedule.is_allowed(result, second)
      == (covers(darkness, second) and not station.is_blacked_out(second))
  }

  dark = station.sky.dark_spans(station.noon_to_noon(night))
  (some(first), some(last)) = (dark.first(), dark.last()) else return Plan { night, window: none }
  window = Span { from: first.from, to: last.to }

  var blackouts =
    spells_of_light(dark) + period.occurrences_during(station.blackouts, window, station.zone)
  blackouts.sort_by(blackout => blackout.span.from)
  Plan { night, window, blackouts }
}

// Marking time as spoiled never costs a second of capture, even if it's done beforehand.
pub proof fn ignores_spoiled_time(station: Station, night: Date, second: Int) {
  spec unmarked = Station { ..station, spoiled: [] }
  claim schedule.is_allowed(for_night(station, night), second)
    == schedule.is_allowed(for_night(unmarked, night), second)
}

// At the edge of the polar night, the sun can come too high for a while after it has been dark.
fn spells_of_light(dark: [Span]) -> List<Occurrence> {
  proved require dark.size > 0 and every i in 1..dark.size { dark[i - 1].to <= dark[i].from }
  claim every second: Int {
    covers(dark, second)
      == (dark[0].from <= second < dark[dark.size - 1].to and not is_in(result, second))
  }

  var blackouts = List<Occurrence>()
  for i in 1..dark.size {
    invariant dark[0].from <= dark[i - 1].to
    invariant every blackout in blackouts { blackout.span.to <= dark[i - 1].to }

    span = Span { from: dark[i - 1].to, to: dark[i].from }
    blackouts.push(Occurrence { span, reason: "the sun is too high" })
  }

  blackouts
}

// Returns the plan for the night that's under way, or after dawn for the next one.
pub fn upcoming(station: Station, now: Second) -> Plan {
  night = station.night_at(now)
  current = for_night(station, night)
  if not current.is_over(station, now) { return current }
  for_night(station, station.night_after(night))
}

// A night is over at dawn, or if it has no darkness, at solar midnight.
pub fn Plan.end(self, station: Station) -> Second {
  @window?.to else station.noon_to_noon(@night).from + seconds_per_day / 2
}

pub fn Plan.is_over(self, station: Station, now: Second) -> Bool { now >= @end(station) }
