// Stretches of time, in whole seconds.
import json { Json }

pub const seconds_per_day = 86_400

// Seconds since 1970 in UTC. The range has room for every date in the years 0 to 9999.
pub type Second = Int where -300_000_000_000 <= it <= 300_000_000_000

// The seconds from `from` up to, but not including, `to`.
pub data Span is Json { from: Second, to: Second } where from <= to

// Most claims are worded with these two, so a slip in one would otherwise change those as well.
pub fn Span.seconds(self) -> Int {
  claim @from + result == @to

  @to - @from
}

pub fn Span.has(self, second: Int) -> Bool {
  claim result == (@from <= second and second < @from + @seconds())

  @from <= second < @to
}

pub spec fn Span.is_within(self, other: Span) -> Bool { other.from <= @from and @to <= other.to }

pub spec fn covers(spans: [Span], second: Int) -> Bool {
  any span in spans { span.from <= second < span.to }
}

// Returns the part of this span that lies from `from` up to `to`, or none if there isn't any.
pub fn Span.clipped(self, from: Int, to: Int) -> Span? {
  claim every second: Int {
    (result is some(part) and part.has(second)) == (@has(second) and from <= second < to)
  }

  first = max(@from, from)
  end = min(@to, to)
  if first < end { Span { from: first, to: end } } else { none }
}

expect Span { from: 0, to: 10 }.clipped(5, 20) == Span { from: 5, to: 10 }
expect Span { from: 0, to: 10 }.clipped(10, 20) is none
