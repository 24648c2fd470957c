// Collects records in memory, until the writer is ready for them.
import time { Date }
import ./activity { Activity, Entry }
import ./journal { Record }
import ./plan { Plan }

pub data Recorder { records: Map<Date, List<Record>> = Map() }

pub fn Recorder.add_plan(edit self, plan: Plan) {
  @records.get_or_insert(plan.night, []).push(:plan(plan))
}

pub fn Recorder.add(edit self, night: Date, entry: Entry) {
  add_entry(edit @records.get_or_insert(night, []), entry)
}

pub spec fn says(records: [Record], activity: Activity, second: Int) -> Bool {
  any record in records {
    record is :entry(entry) and entry.activity == activity and entry.span.has(second)
  }
}

// An entry that carries on from the last one is joined to it, to keep the journal short.
pub fn add_entry(edit records: List<Record>, entry: Entry) {
  // Joining never adds a second to an activity, or takes one away.
  claim every activity: Activity, second: Int {
    says(records, activity, second)
      == (says(old records, activity, second)
        or (entry.activity == activity and entry.span.has(second)))
  }

  if edit records.last() is some(:entry(last))
      and last.activity == entry.activity
      and last.span.to == entry.span.from {
    last.span.to = entry.span.to
  } else {
    records.push(:entry(entry))
  }
}
