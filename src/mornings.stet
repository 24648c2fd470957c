// Saves each night's report once the night is over.
import io
import time { Date }
import ./journal
import ./report
import ./station { Station }

// How far back missing reports are made up. Without a limit, a clock that started in 1970 would
// cause thousands.
const nights_to_look_back = 30

// Returns the nights whose reports are due, now that `latest` is over. That one always is, and so
// is any recent night without a report, as when the machine was off at dawn. So is the last one
// with a journal, which may have grown since its report was saved. Nights from before the station's
// first journal are left out.
pub fn due(file_names: [Text], latest: Date) -> List<Date> {
  recorded = file_names.filter_map(journal.night_of).filter(night => night <= latest).sorted()
  (some(first), some(last)) = (recorded.first(), recorded.last()) else return []
  recent = latest.plus_days(-nights_to_look_back) else first
  recent.through(latest).filter(night => {
    night >= first and (night == latest or night == last or not file_names.has(file_name(night)))
  })
}

fn file_name(night: Date) -> Text { "{night}.txt" }

pub fn save(nights: Path, site: Station, night: Date) {
  // Only a night's own journal can replace its report.
  claim before io.save(_, _) {
    last io.read(source) returned _ and source.bytes == journal.path(nights, night).bytes
  }

  claim never uses files except [files.read, io.save, io.save_new]

  text = report.write(site, night, journal.read(nights, night), none)
  io.save("{nights}/{file_name(night)}", text)
}
