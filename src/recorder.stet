// Collects records in memory, adds them to their journals in batches, and has each report saved.
// Capture matters more than its record, so a failure here is logged and tried again later.
import io
import time { Date }
import ./activity { Activity, Entry }
import ./journal { Record }
import ./log
import ./mornings
import ./plan { Plan }
import ./station { Station }

// Nobody else should lock a journal, and capture mustn't wait long for someone who has.
const lock_wait = 1s

pub type Recorder {
  nights: Path,
  unwritten: Map<Date, List<Record>> = Map(),
  next_write: MonotonicTime = MonotonicTime.distant_past(),
  reported: Date? = none,  // the latest night whose report is saved and up to date
}

pub fn Recorder.new(nights: Path) -> Recorder { Recorder { nights } }

pub fn Recorder.add_plan(edit self, plan: Plan) {
  @unwritten.get_or_insert(plan.night, []).push(:plan(plan))
  @next_write = MonotonicTime.distant_past()
}

pub fn Recorder.add(edit self, night: Date, entry: Entry) {
  if @reported == night { @reported = none }

  add_entry(edit @unwritten.get_or_insert(night, []), entry)
}

spec fn says(records: [Record], activity: Activity, second: Int) -> Bool {
  any record in records {
    record is :entry(entry) and entry.activity == activity and entry.span.has(second)
  }
}

// An entry that carries on from the last one is joined to it, to keep the journal short.
fn add_entry(edit records: List<Record>, entry: Entry) {
  // Joining never adds a second to an activity, or takes one away.
  claim every activity: Activity, second: Int {
    says(records, activity, second)
      == (says(old records, activity, second)
        or (entry.activity == activity and entry.span.has(second)))
  }

  if edit records.last() is some(:entry(last))
      and last.activity == entry.activity
      and last.span.to == entry.span.from {
    last.span.to = entry.span.to
  } else {
    records.push(:entry(entry))
  }
}

// Daylight alone isn't worth a write, since stations often run from a memory card.
fn Recorder.has_news(self) -> Bool {
  @unwritten.any(
    (_, records) => records.any(record => record is not :entry(Entry { activity: :daylight, .. }))
  )
}

pub fn Recorder.is_due(self) -> Bool { Clock.monotonic() >= @next_write }

// Writes the journals, and the reports for `finished` and the nights before it.
pub fn Recorder.write(edit self, site: Station, finished: Date) {
  if not @has_news() and @reported == finished { return }

  // Calls are a second apart, so half a second less keeps this from slipping to the call after.
  @next_write = Clock.monotonic() + Duration.from_seconds(journal.write_interval) - 500ms
  for night in @unwritten.keys() {
    _ = @write_journal(night) catch e {
      log.line("couldn't write the journal, and will try again: {e}")
    }
  }

  if @reported == finished { return }
  _ = @save_reports(site, finished) catch e {
    log.line("couldn't look for reports, and will try again: {e}")
  }
}

// If this fails, the records are kept. It does no harm if the next try repeats some lines.
fn Recorder.write_journal(edit self, night: Date) {
  io.make_folders(@nights)
  io.append_lines(journal.path(@nights, night), journal.encode(@unwritten[night]), wait: lock_wait)
  @unwritten.swap_remove(night)
}

// The report for `finished` is tried again at the next write, and an older one the next morning.
fn Recorder.save_reports(edit self, site: Station, finished: Date) {
  // A report comes from the journal on disk, so it has to wait for all of its night's records.
  claim before mornings.save(_, _, night) { not (old @unwritten).has(night) }

  var is_done = not @unwritten.has(finished)
  for night in mornings.due(io.list_names(@nights), finished) {
    if @unwritten.has(night) { continue }
    mornings.save(@nights, site, night) catch e {
      log.line("couldn't save the report for {night}, and will try again: {e}")
      if night == finished { is_done = false }
      continue
    }

    log.line("saved the report for {night}")
  }

  if is_done { @reported = finished }
}
