// Accounts for every second of a window.
import ./activity { Activity, Entry }
import ./plan { Window }
import ./span { Span }

// `covered` is in seconds, and `gaps` are in order.
pub data Account { covered: Int, gaps: List<Entry> }

pub spec fn was_captured(entries: [Entry], second: Int) -> Bool {
  any entry in entries { entry.activity is :capturing and entry.span.has(second) }
}

pub spec fn is_in_gap(gaps: [Entry], second: Int) -> Bool {
  any gap in gaps { gap.span.from <= second < gap.span.to }
}

// Entries may overlap and come in any order. A second is covered if any of them says so, since
// nothing that happens later can undo a capture. Otherwise the last entry for it gives the cause,
// though one that's only presumed never replaces one that was seen.
pub fn of(window: Window, entries: [Entry]) -> Account {
  claim result.covered + result.gaps.sum(gap => gap.span.seconds()) == window.seconds()
  claim result.covered
    == range_list(window.from, window.to).count(second => was_captured(entries, second))

  // The gaps hold the very seconds that weren't captured.
  claim every second in window.from..window.to {
    is_in_gap(result.gaps, second) == not was_captured(entries, second)
  }

  // The gaps lie in the window, and no second is in two of them.
  claim every gap in result.gaps {
    window.from <= gap.span.from < gap.span.to <= window.to and gap.activity is not :capturing
  }

  claim every i in 1..result.gaps.size { result.gaps[i - 1].span.to <= result.gaps[i].span.from }

  var covered = 0, gaps = List<Entry>()
  for elapsed, source in deciding_entries(window, entries) {
    invariant covered == range_list(window.from, window.from + elapsed)
      .count(second => was_captured(entries, second))
    invariant every gap in gaps { gap.span.to <= window.from + elapsed }
    invariant every second in window.from..window.from + elapsed {
      is_in_gap(gaps, second) == not was_captured(entries, second)
    }

    activity = if source is some(index) { entries[index].activity } else { Activity.not_running }
    if activity is :capturing {
      covered += 1
    } else {
      add_second(edit gaps, window.from + elapsed, activity)
    }
  }

  Account { covered, gaps }
}

// For each second of the window, returns the index of the entry that decides it, if there is one.
fn deciding_entries(window: Window, entries: [Entry]) -> List<Size?> {
  claim result.size == window.seconds()
  claim every at, source in result {
    is_capture(entries, source) == was_captured(entries, window.from + at)
  }

  var sources = List<Size?>.filled(window.seconds(), none)
  for index, entry in entries {
    invariant every at, source in sources {
      is_capture(entries, source) == was_captured(entries[..index], window.from + at)
    }

    part = window.clipped(entry.span.from, entry.span.to) else continue
    overlay(edit sources, part.from - window.from, part.to - window.from, entries, index)
  }

  sources
}

fn overlay(edit sources: [Size?], from: Size, to: Size, entries: [Entry], index: Size) {
  require from <= to <= sources.size
  claim every at, source in sources {
    source
      == if from <= at < to and replaces(entries, index, (old sources)[at]) {
        index
      } else {
        (old sources)[at]
      }
  }

  for at in from..to {
    if replaces(entries, index, sources[at]) { sources[at] = index }
  }
}

fn replaces(entries: [Entry], index: Size, source: Size?) -> Bool {
  not is_capture(entries, source) and (is_seen(entries, index) or not is_seen(entries, source))
}

fn is_seen(entries: [Entry], source: Size?) -> Bool {
  source is some(index) and entries.get(index) is some(entry) and not entry.activity.is_presumed()
}

fn is_capture(entries: [Entry], source: Size?) -> Bool {
  source is some(index) and entries.get(index)?.activity is some(:capturing)
}

fn add_second(edit gaps: List<Entry>, second: Int, cause: Activity) {
  if edit gaps.last() is some(last) and last.span.to == second and last.activity == cause {
    last.span.to = second + 1
  } else {
    gaps.push(Entry { span: Span { from: second, to: second + 1 }, activity: cause })
  }
}
