// Periods of local time, which are blackouts or spoiled time. One holds whenever the local clock
// shows a time inside it, so it holds twice in an hour that's repeated, and not at all in one
// that's skipped.
import json { Json }
import zone { OffsetSeconds, Zone }
import ./span { Second, Span, covers, seconds_per_day }

pub data Period { times: Times, reason: Text }

// Some seconds of UTC in which a period holds.
pub data Occurrence is Json { span: Span, reason: Text }

pub type SecondOfDay = Int where 0 <= it < seconds_per_day

// Both kinds are in what the local clock shows, counted as if that were UTC. A daily period whose
// end is earlier than its start runs past midnight.
pub type Times = daily(from: SecondOfDay, to: SecondOfDay) | once(Span)

pub table BadPeriod | message: LogLine {
  not_times         | "needs two times such as 23:30, or two such as 2027-03-01 23:30"
  not_dated         | "needs two times with dates, such as 2027-03-01 23:30"
  empty             | "has to end after it begins"
}

pub fn parse_times(from: Str, to: Str) -> Times {
  if (time_of_day(from), time_of_day(to)) is (some(start), some(end)) {
    if start == end { fail BadPeriod.empty }
    return :daily(start, end)
  }

  parse_dated(from, to) catch :not_dated { fail BadPeriod.not_times }
}

pub fn parse_dated(from: Str, to: Str) -> Times {
  (some(start), some(end)) = (date_and_time(from), date_and_time(to)) else fail BadPeriod.not_dated
  if start >= end { fail BadPeriod.empty }
  :once(Span { from: start, to: end })
}

fn time_of_day(text: Str) -> SecondOfDay? { SecondOfDay.of(try date_and_time("1970-01-01 {text}")) }

fn date_and_time(text: Str) -> Second? {
  parsed = try (zone.parse("%F %H:%M", text) else zone.parse("%F %H:%M:%S", text))
  shown = parsed.local_time()
  shown.date.at(shown.time).seconds()
}

// Whether the period holds while the local clock shows `shown`.
pub spec fn holds(times: Times, shown: Int) -> Bool {
  time = shown.floor_mod(seconds_per_day)
  match times {
    :daily(from, to) => if from <= to { from <= time < to } else { time >= from or time < to }
    :once(span) => span.from <= shown < span.to
  }
}

// Whether the period holds at a second of UTC, by the clock in `local`.
pub spec fn holds_at(times: Times, local: Zone, second: Int) -> Bool {
  holds(times, second + local.offset_at(Moment.from_seconds(second)).seconds)
}

pub spec fn any_holds_at(periods: [Period], local: Zone, second: Int) -> Bool {
  any period in periods { holds_at(period.times, local, second) }
}

pub spec fn is_in(occurrences: [Occurrence], second: Int) -> Bool {
  any occurrence in occurrences { occurrence.span.from <= second < occurrence.span.to }
}

// Returns when the periods hold during `within`, in order of their starts, and in a tie as they're
// listed.
pub fn occurrences_during(periods: [Period], within: Span, local: Zone) -> List<Occurrence> {
  require within.seconds() <= seconds_per_day
  claim every second in within.from..within.to {
    is_in(result, second) == any_holds_at(periods, local, second)
  }

  var found = List<Occurrence>()
  for period in periods {
    spans = period.times.spans(within, local)
    found += spans.map(span => Occurrence { span, reason: period.reason })
  }

  found.sort_by(occurrence => occurrence.span.from)
  found
}

// Returns when the period holds during `within`, if the clock stays `offset` ahead of UTC.
fn Times.spans_at_offset(self, within: Span, offset: OffsetSeconds) -> List<Span> {
  require within.seconds() <= seconds_per_day
  claim every second: Int {
    covers(result, second) == (within.has(second) and holds(self, second + offset))
  }

  var spans = List<Span>()
  match self {
    :once(shown) => if within.clipped(shown.from - offset, shown.to - offset) is some(span) {
      spans.push(span)
    }
    :daily(from, to) => {
      length = if from <= to { to - from } else { to - from + seconds_per_day }

      // A day can only meet the last turn that began before it, and the turn after that.
      earlier = within.from - (within.from + offset - from).floor_mod(seconds_per_day)
      later = earlier + seconds_per_day
      if within.clipped(earlier, earlier + length) is some(span) { spans.push(span) }
      if within.clipped(later, later + length) is some(span) { spans.push(span) }
    }
  }

  spans
}

// Returns when the period holds during `within`, in order.
pub fn Times.spans(self, within: Span, local: Zone) -> List<Span> {
  require within.seconds() <= seconds_per_day
  claim every second: Int {
    covers(result, second) == (within.has(second) and holds_at(self, local, second))
  }

  var spans = List<Span>(), from = within.from
  while from < within.to {
    invariant within.from <= from <= within.to

    // Each turn settles the time up to the zone's next change, during which its offset is fixed.
    invariant every second: Int {
      covers(spans, second) == (within.from <= second < from and holds_at(self, local, second))
    }

    start = Moment.from_seconds(from)
    to = min(local.next_change(start)?.seconds() else within.to, within.to)
    extend_joining(edit spans, @spans_at_offset(Span { from, to }, local.offset_at(start).seconds))
    from = to
  }

  spans
}

// A span that begins where the last one ends is joined to it.
fn extend_joining(edit spans: List<Span>, later: [Span]) {
  claim every second: Int {
    covers(spans, second) == (covers(old spans, second) or covers(later, second))
  }

  for span in later {
    if edit spans.last() is some(last) and last.to == span.from {
      last.to = span.to
    } else {
      spans.push(span)
    }
  }
}
