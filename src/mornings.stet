// Saves each night's report once the night is over.
import io
import time { Date }
import ./journal { Journal }
import ./report
import ./station { Station }

// How far back missing reports are made up. Without a limit, a clock that started in 1970 would
// cause thousands.
const nights_to_look_back = 30

// Returns the nights whose reports are due, now that `latest` is over. Those are the recent ones
// without a report, as when the machine was off at dawn, and the last one with a journal, which may
// have grown since its report was saved. Nights from before the station's first journal are left
// out.
pub fn due(file_names: [Text], latest: Date) -> List<Date> {
  recorded = file_names.filter_map(journal.night_of).filter(night => night <= latest).sorted()
  (some(first), some(last)) = (recorded.first(), recorded.last()) else return []
  recent = latest.plus_days(-nights_to_look_back) else first
  recent.through(latest).filter(night => {
    night >= first and (night == last or not file_names.has(file_name(night)))
  })
}

fn file_name(night: Date) -> Text { "{night}.txt" }

fn path(nights: Path, night: Date) -> Path { "{nights}/{file_name(night)}" }

// Returns none if the night has no saved report.
pub fn read(nights: Path, night: Date) -> List<u8>? {
  io.read(path(nights, night)) catch io.Error { reason: :missing, .. } { return none }
}

pub fn has_outlasted_journal(nights: Path, night: Date) -> Bool {
  not io.exists(journal.path(nights, night)) and io.exists(path(nights, night))
}

// Returns false if the night has a report and no journal, which leaves that report as it is.
pub fn save(nights: Path, site: Station, night: Date) -> Bool {
  // Only a night's own journal can replace its report.
  claim before io.save(target, _) {
    target.bytes == path(nights, night).bytes
      and last io.read(source) returned _
      and source.bytes == journal.path(nights, night).bytes
  }

  claim never uses files except [files.read, io.save, io.save_new]

  recorded = journal.read(nights, night)
  text = report.write(site, night, recorded else Journal {}, none)
  if recorded is none {
    io.save_new(path(nights, night), text) catch io.Error { reason: :exists, .. } { return false }
  } else {
    io.save(path(nights, night), text)
  }

  true
}
