// Sorts records into their nights' journals, and keeps them in memory until the writer is ready.
import time { Date }
import ./activity { Activity, Entry }
import ./journal { Record }
import ./plan { Plan }
import ./span { Second, Span }
import ./station { Station }

pub data Recorder { records: Map<Date, List<Record>> = Map() }

pub fn Recorder.add_plan(edit self, plan: Plan) {
  @records.get_or_insert(plan.night, []).push(:plan(plan))
}

// Adds an entry to the journal for `tonight`, unless that night was over when the span began.
pub fn Recorder.add_tonight(
  edit self,
  site: Station,
  tonight: Plan,
  span: Span,
  activity: Activity,
) {
  if not tonight.is_over(site, span.from) { @add(tonight.night, Entry { span, activity }) }
}

// Like `add_tonight`, but if the span ends in another night, that night's journal gets it too. The
// next night may have begun before its plan could be taken up.
pub fn Recorder.add_across_noon(
  edit self,
  site: Station,
  tonight: Plan,
  span: Span,
  activity: Activity,
) {
  @add_tonight(site, tonight, span, activity)
  night = site.night_at(span.to)
  if night != tonight.night and activity is not :daylight { @add(night, Entry { span, activity }) }
}

// Says in advance why the rest of the night was missed. Any later entry takes this one's place, so
// it only explains the time for which nothing else could be written.
pub fn Recorder.add_rest_of_night(
  edit self,
  site: Station,
  tonight: Plan,
  from: Second,
  cause: Activity,
) {
  to = tonight.end(site)
  if from < to { @add_tonight(site, tonight, Span { from, to }, cause) }
}

fn Recorder.add(edit self, night: Date, entry: Entry) {
  add_entry(edit @records.get_or_insert(night, []), entry)
}

pub spec fn says(records: [Record], activity: Activity, second: Int) -> Bool {
  any record in records {
    record is :entry(entry) and entry.activity == activity and entry.span.has(second)
  }
}

// An entry that carries on from the last one is joined to it, to keep the journal short.
pub fn add_entry(edit records: List<Record>, entry: Entry) {
  // Joining never adds a second to an activity, or takes one away.
  claim every activity: Activity, second: Int {
    says(records, activity, second)
      == (says(old records, activity, second)
        or (entry.activity == activity and entry.span.has(second)))
  }

  if edit records.last() is some(:entry(last))
      and last.activity == entry.activity
      and last.span.to == entry.span.from {
    last.span.to = entry.span.to
  } else {
    records.push(:entry(entry))
  }
}
