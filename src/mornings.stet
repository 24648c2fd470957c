// Saves each night's report once the night is over, and keeps one that outlasts its journal.
import io
import time { Date }
import ./activity { Entry }
import ./journal { Journal, Record }
import ./report
import ./station { Station }

// How far back reports are saved. Without a limit, a clock that started in 1970 would
// cause thousands.
const nights_to_look_back = 30

// Returns the nights whose reports are due, now that `latest` is over. It only considers `latest`
// and the `nights_to_look_back` before it, and none from before the station's first journal. Of
// those, a night is due if it has no report, as when the machine was off at dawn, or if it's the
// last one with a journal, which may have grown since its report was saved.
pub fn due(file_names: [Text], latest: Date) -> List<Date> {
  recorded = file_names.filter_map(journal.night_of).filter(night => night <= latest).sorted()
  (some(first), some(last)) = (recorded.first(), recorded.last()) else return []
  recent = latest.plus_days(-nights_to_look_back) else first
  recent.through(latest).filter(night => {
    night >= first and (night == last or not file_names.has(file_name(night)))
  })
}

fn file_name(night: Date) -> Text { "{night}.txt" }

fn path(nights: Path, night: Date) -> Path { "{nights}/{file_name(night)}" }

// A journal may be packed or moved away. The saved report is then all that's left of its night, so
// it's final, and the next three functions all go by that:
// - `read_if_final` gives it to `report`, to print as it is.
// - `save` leaves it alone.
// - `may_record` keeps a stray cause from beginning a new journal, from which it would be replaced.
fn is_final(nights: Path, night: Date, has_journal: Bool) -> Bool {
  not has_journal and io.exists(path(nights, night))
}

pub fn read_if_final(nights: Path, night: Date, has_journal: Bool) -> List<u8>? {
  if not is_final(nights, night, has_journal) { return none }
  io.read(path(nights, night)) catch io.Error { reason: :missing, .. } { return none }
}

// Returns whether it saved a report.
pub fn save(nights: Path, site: Station, night: Date) -> Bool {
  // Only a night's own journal can replace its report.
  claim before io.save(target, _) {
    target.bytes == path(nights, night).bytes
      and last io.read(source) returned _
      and source.bytes == journal.path(nights, night).bytes
  }

  claim never uses files except [files.read, io.save, io.save_new]

  recorded = journal.read(nights, night)
  if is_final(nights, night, has_journal: recorded is not none) { return false }

  text = report.write(site, night, recorded else Journal {}, none)
  if recorded is none {
    // Someone may have put a report there since that look.
    io.save_new(path(nights, night), text) catch io.Error { reason: :exists, .. } { return false }
  } else {
    io.save(path(nights, night), text)
  }

  true
}

// A clock that's set after a reboot gives causes for a night that's over. Only a plan or a capture
// shows that `run` has really taken the night up again.
pub fn may_record(nights: Path, night: Date, records: [Record]) -> Bool {
  records.any(record => record is :plan(_) | :entry(Entry { activity: :capturing, .. }))
    or not is_final(nights, night, has_journal: io.exists(journal.path(nights, night)))
}
