// Collects records in memory, and adds them to their journals in batches.
import io
import time { Date }
import ./activity { Entry }
import ./journal { Record }
import ./plan { Plan }

// Nobody else should lock a journal, and capture mustn't wait long for someone who has.
const lock_wait = 1s

pub type Recorder { nights: Path, unwritten: Map<Date, List<Record>> = Map() }

pub fn Recorder.new(nights: Path) -> Recorder { Recorder { nights } }

pub fn Recorder.add_plan(edit self, plan: Plan) {
  @unwritten.get_or_insert(plan.night, []).push(:plan(plan))
}

pub fn Recorder.add(edit self, night: Date, entry: Entry) {
  edit records = @unwritten.get_or_insert(night, [])
  if edit records.last() is some(:entry(last))
      and last.activity == entry.activity
      and last.span.to == entry.span.from {
    last.span.to = entry.span.to
  } else {
    records.push(:entry(entry))
  }
}

// Daylight alone isn't worth a write, since stations often run from a memory card.
pub fn Recorder.has_news(self) -> Bool {
  @unwritten.any(
    (_, records) => records.any(record => record is not :entry(Entry { activity: :daylight, .. }))
  )
}

// What can't be written is kept for the next call. It does no harm if that repeats some lines.
pub fn Recorder.write(edit self) {
  io.make_folders(@nights)
  for night in @unwritten.keys() {
    io.append_lines(
      journal.path(@nights, night),
      journal.encode(@unwritten[night]),
      wait: lock_wait,
    )
    @unwritten.swap_remove(night)
  }
}
