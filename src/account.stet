// Accounts for every second of a window.
import ./activity { Activity, Entry }
import ./plan { Window }
import ./span { Span }

// `covered` is in seconds, and `gaps` are in order.
pub data Account { covered: Int, gaps: List<Gap> }

pub data Gap { span: Span, cause: Cause }

// Being spoiled isn't an Activity, so that no journal can hold it.
pub type Cause = missed(Activity) | spoiled(reason: Text)

pub fn Cause.describe(self) -> Text {
  match self {
    :missed(activity) => activity.describe()
    :spoiled(reason) => if reason.is_blank() { "spoiled" } else { "spoiled ({reason})" }
  }
}

// Time that's marked as spoiled, whether or not it was captured.
pub data Mark { span: Span, reason: Text }

pub spec fn was_captured(entries: [Entry], second: Int) -> Bool {
  any entry in entries { entry.activity is :capturing and entry.span.has(second) }
}

pub spec fn is_marked(marks: [Mark], second: Int) -> Bool {
  any mark in marks { mark.span.from <= second < mark.span.to }
}

pub spec fn is_covered(entries: [Entry], marks: [Mark], second: Int) -> Bool {
  was_captured(entries, second) and not is_marked(marks, second)
}

pub spec fn is_in_gap(gaps: [Gap], second: Int) -> Bool {
  any gap in gaps { gap.span.from <= second < gap.span.to }
}

pub spec fn is_shown_spoiled(gaps: [Gap], second: Int) -> Bool {
  any gap in gaps {
    gap.cause is :spoiled(_) and gap.span.from <= second < gap.span.to
  }
}

// Entries may overlap and come in any order. A second was captured if any of them says so, since
// nothing that happens later can undo a capture. Otherwise the last entry for it gives the cause,
// though one that's only presumed never replaces one that was seen, and a crash while closing keeps
// all of its closing time. Only a second that was captured can be spoiled, and the last mark on it
// gives the reason.
pub fn of(window: Window, entries: [Entry], marks: [Mark] = []) -> Account {
  claim result.covered + result.gaps.sum(gap => gap.span.seconds()) == window.seconds()
  claim result.covered
    == range_list(window.from, window.to).count(second => is_covered(entries, marks, second))

  // The gaps hold the very seconds that weren't captured, or were spoiled.
  claim every second in window.from..window.to {
    is_in_gap(result.gaps, second) == not is_covered(entries, marks, second)
  }

  // A mark never takes the blame for time that was missed anyway.
  claim every second in window.from..window.to {
    is_shown_spoiled(result.gaps, second)
      == (was_captured(entries, second) and is_marked(marks, second))
  }

  // The gaps lie in the window, and no second is in two of them.
  claim every gap in result.gaps {
    window.from <= gap.span.from < gap.span.to <= window.to and gap.cause is not :missed(:capturing)
  }

  claim every i in 1..result.gaps.size { result.gaps[i - 1].span.to <= result.gaps[i].span.from }

  var covered = 0, gaps = List<Gap>()
  for elapsed, source in deciding_entries(window, entries) {
    invariant covered == range_list(window.from, window.from + elapsed)
      .count(second => is_covered(entries, marks, second))
    invariant every gap in gaps { gap.span.to <= window.from + elapsed }

    activity = if source is some(index) { entries[index].activity } else { Activity.not_running }
    at = window.from + elapsed
    if activity is not :capturing {
      add_second(edit gaps, at, :missed(activity))
    } else if marks.last_where(mark => mark.span.has(at)) is some(mark) {
      add_second(edit gaps, at, :spoiled(mark.reason))
    } else {
      covered += 1
    }
  }

  Account { covered, gaps }
}

// For each second of the window, returns the index of the entry that decides it, if there is one.
fn deciding_entries(window: Window, entries: [Entry]) -> List<Size?> {
  claim result.size == window.seconds()
  claim every at, source in result {
    is_capture(entries, source) == was_captured(entries, window.from + at)
  }

  var sources = List<Size?>.filled(window.seconds(), none)
  for index, entry in entries {
    invariant every at, source in sources {
      is_capture(entries, source) == was_captured(entries[..index], window.from + at)
    }

    part = window.clipped(entry.span.from, entry.span.to) else continue
    overlay(edit sources, part.from - window.from, part.to - window.from, entries, index)
  }

  sources
}

fn overlay(edit sources: [Size?], from: Size, to: Size, entries: [Entry], index: Size) {
  require from <= to <= sources.size
  claim every at, source in sources {
    source
      == if from <= at < to and replaces(entries, index, (old sources)[at]) {
        index
      } else {
        (old sources)[at]
      }
  }

  for at in from..to {
    if replaces(entries, index, sources[at]) { sources[at] = index }
  }
}

fn replaces(entries: [Entry], index: Size, source: Size?) -> Bool {
  not is_capture(entries, source)
    and (is_seen(entries, index) or not is_seen(entries, source))
    and not hides_crash(entries, index, source)
}

fn hides_crash(entries: [Entry], index: Size, source: Size?) -> Bool {
  source is some(earlier)
    and entries.get(earlier)?.activity is some(:crashed_while_closing(_))
    and entries.get(index)?.activity is some(:closing | :killed_while_closing | :stalled)
}

fn is_seen(entries: [Entry], source: Size?) -> Bool {
  source is some(index) and entries.get(index) is some(entry) and not entry.activity.is_presumed()
}

fn is_capture(entries: [Entry], source: Size?) -> Bool {
  source is some(index) and entries.get(index)?.activity is some(:capturing)
}

fn add_second(edit gaps: List<Gap>, second: Int, cause: Cause) {
  if edit gaps.last() is some(last) and last.span.to == second and last.cause == cause {
    last.span.to = second + 1
  } else {
    gaps.push(Gap { span: Span { from: second, to: second + 1 }, cause })
  }
}
