// Adds records to their journals, and has each report saved. This is a task of its own, whose calls
// on files are made by other threads, so a disk that's slow or hangs holds up nothing else.
// Capture matters more than its record, so a failure here is logged and tried again later.
import cores
import io
import queue
import time { Date }
import ./activity { Entry }
import ./journal { Record }
import ./log
import ./mornings
import ./recorder { Recorder, add_entry }
import ./station { Station }

// Nobody else should lock a journal, and the other files mustn't wait long for someone who has.
const lock_wait = 1s

// What has happened since the last batch. `finished` is the latest night that's over.
pub data Batch { news: Recorder, finished: Date }

pub shared port Inbox = queue.Queue<Batch> { handle }

pub fn inbox(take request: queue.Request<Batch>) -> queue.Response<Batch> { Inbox.handle(request) }

// Takes batches from the inbox until that's closed, and then writes whatever is left.
pub fn run(nights: Path, site: Station) {
  var writer = Writer { nights }, finished: Date? = none
  while queue.pop(inbox) is :ok(batch) {
    writer.accept(batch.news)
    finished = batch.finished
    if Clock.monotonic() >= writer.next_write { writer.write(site, batch.finished) }
  }

  if finished is some(night) { writer.write(site, night) }
}

type Writer {
  nights: Path,
  unwritten: Map<Date, List<Record>> = Map(),
  next_write: MonotonicTime = MonotonicTime.distant_past(),
  reported: Date? = none,  // the latest night whose report is saved and up to date
}

fn Writer.accept(edit self, news: Recorder) {
  for night, records in news.records {
    if @reported == night { @reported = none }

    for record in records {
      edit unwritten = @unwritten.get_or_insert(night, [])
      match record {
        :entry(entry) => add_entry(edit unwritten, entry)
        :plan(_) => {
          unwritten.push(record)
          @next_write = MonotonicTime.distant_past()
        }
      }
    }
  }
}

// Daylight alone isn't worth a write, since stations often run from a memory card.
fn Writer.has_news(self) -> Bool {
  @unwritten.any(
    (_, records) => records.any(record => record is not :entry(Entry { activity: :daylight, .. }))
  )
}

// Writes the journals, and the reports for `finished` and the nights before it.
fn Writer.write(edit self, site: Station, finished: Date) {
  if not @has_news() and @reported == finished { return }

  // Calls are a second apart, so half a second less keeps this from slipping to the call after.
  @next_write = Clock.monotonic() + Duration.from_seconds(journal.write_interval) - 500ms
  for night in @unwritten.keys() {
    _ = @write_journal(night) catch e {
      log.line("couldn't write the journal, and will try again: {e}")
    }
  }

  if @reported == finished { return }
  _ = @save_reports(site, finished) catch e {
    log.line("couldn't look for reports, and will try again: {e}")
  }
}

// If this fails, the records are kept. It does no harm if the next try repeats some lines.
fn Writer.write_journal(edit self, night: Date) {
  (nights, records) = (@nights, @unwritten[night])
  cores.without_blocking(() => {
    if mornings.may_record(nights, night, records) {
      io.make_folders(nights)
      io.append_lines(journal.path(nights, night), journal.encode(records), wait: lock_wait)
    }
  })

  @unwritten.swap_remove(night)
}

// The report for `finished` is tried again at the next write, and an older one the next morning.
fn Writer.save_reports(edit self, site: Station, finished: Date) {
  // A report comes from the journal on disk, so it has to wait for all of its night's records.
  claim before mornings.save(_, _, night) { not (old @unwritten).has(night) }

  nights = @nights
  var is_done = not @unwritten.has(finished)
  for night in mornings.due(cores.without_blocking(() => io.list_names(nights)), finished) {
    if @unwritten.has(night) { continue }
    is_saved = cores.without_blocking(() => mornings.save(nights, site, night)) catch e {
      log.line("couldn't save the report for {night}, and will try again: {e}")
      if night == finished { is_done = false }
      continue
    }

    if is_saved { log.line("saved the report for {night}") }
  }

  if is_done { @reported = finished }
}
