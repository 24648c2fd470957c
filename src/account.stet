// Accounts for every second of a window.
import ./activity { Activity, Entry }
import ./period { Occurrence, is_in }
import ./plan { Window }
import ./span { Span }

// `covered` is in seconds, and `gaps` are in order.
pub data Account { covered: Int, gaps: List<Gap> }

pub data Gap { span: Span, cause: Cause }

// Being spoiled isn't an Activity, so that no journal can hold it.
pub type Cause = missed(Activity) | spoiled(reason: Text)

pub fn Cause.describe(self) -> Text {
  match self {
    :missed(activity) => activity.describe()
    :spoiled(reason) => if reason.is_blank() { "spoiled" } else { "spoiled ({reason})" }
  }
}

pub spec fn was_captured(entries: [Entry], second: Int) -> Bool {
  any entry in entries { entry.activity is :capturing and entry.span.has(second) }
}

pub spec fn is_covered(entries: [Entry], marks: [Occurrence], second: Int) -> Bool {
  was_captured(entries, second) and not is_in(marks, second)
}

pub spec fn is_in_gap(gaps: [Gap], second: Int) -> Bool {
  any gap in gaps { gap.span.from <= second < gap.span.to }
}

pub spec fn is_shown_spoiled(gaps: [Gap], second: Int) -> Bool {
  any gap in gaps {
    gap.cause is :spoiled(_) and gap.span.from <= second < gap.span.to
  }
}

// Which cause wins, where two entries have the same second. The first case that matches decides.
fn replaces(later: Activity, earlier: Activity) -> Bool {
  match earlier {
    // Nothing that happens later can undo a capture.
    :capturing => false

    // A crash while closing keeps all of its closing time, however the rest of that went.
    :crashed_while_closing(_) if later is :closing | :killed_while_closing | :stalled => false

    // A cause that's only presumed can't replace one that was seen.
    _ if later.is_presumed() => earlier.is_presumed()
    else => true
  }
}

// Entries may overlap and come in any order, and `replaces` says which of them decides a second.
// `marks` is the time that's marked as spoiled. Only a second that was captured can be spoiled, and
// the last mark on it gives the reason.
pub fn of(window: Window, entries: [Entry], marks: [Occurrence] = []) -> Account {
  claim result.covered + result.gaps.sum(gap => gap.span.seconds()) == window.seconds()
  claim result.covered
    == range_list(window.from, window.to).count(second => is_covered(entries, marks, second))

  // The gaps hold the very seconds that weren't captured, or were spoiled.
  claim every second in window.from..window.to {
    is_in_gap(result.gaps, second) == not is_covered(entries, marks, second)
  }

  // A mark never takes the blame for time that was missed anyway.
  claim every second in window.from..window.to {
    is_shown_spoiled(result.gaps, second)
      == (was_captured(entries, second) and is_in(marks, second))
  }

  // The gaps lie in the window, and no second is in two of them.
  claim every gap in result.gaps {
    window.from <= gap.span.from < gap.span.to <= window.to and gap.cause is not :missed(:capturing)
  }

  claim every i in 1..result.gaps.size { result.gaps[i - 1].span.to <= result.gaps[i].span.from }

  var covered = 0, gaps = List<Gap>()
  for elapsed, recorded in activities(window, entries) {
    invariant covered == range_list(window.from, window.from + elapsed)
      .count(second => is_covered(entries, marks, second))

    activity = recorded else Activity.not_running
    at = window.from + elapsed
    if activity is not :capturing {
      add_second(edit gaps, at, :missed(activity))
    } else if marks.last_where(mark => mark.span.has(at)) is some(mark) {
      add_second(edit gaps, at, :spoiled(mark.reason))
    } else {
      covered += 1
    }
  }

  Account { covered, gaps }
}

// Returns the activity that wins each second of the window, or none if no entry has that second.
fn activities(window: Window, entries: [Entry]) -> List<read Activity?> {
  claim result.size == window.seconds()
  claim every at, winner in result {
    (winner is some(:capturing)) == was_captured(entries, window.from + at)
  }

  var winners = List<read Activity?>.filled(window.seconds(), none)
  for entry in entries {
    part = window.clipped(entry.span.from, entry.span.to) else continue
    for edit winner in winners[part.from - window.from..part.to - window.from] {
      if winner is some(earlier) and not replaces(entry.activity, earlier) { continue }
      winner = entry.activity
    }
  }

  winners
}

fn add_second(edit gaps: List<Gap>, second: Int, cause: Cause) {
  if edit gaps.last() is some(last) and last.span.to == second and last.cause == cause {
    last.span.to = second + 1
  } else {
    gaps.push(Gap { span: Span { from: second, to: second + 1 }, cause })
  }
}
