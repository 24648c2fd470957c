// What several test files share.
import time { Date }
import tzdata
import zone { Zone }
import ./night { Longitude }
import ./span { Second, Span, seconds_per_day }
import ./station { Station }
import ./sun { Latitude, Sky }

// Reads a time such as 2027-01-07T18:00:00Z.
pub fn at(text: Str) -> Second { (time.parse(text) else panic("not a time")).seconds() }

// Reads a UTC time such as 18:00:00. One before noon is on the morning after that evening.
pub fn on_night_of(evening: Str, time: Str) -> Second {
  at("{evening}T{time}Z") + if time < "12:00:00" { seconds_per_day } else { 0 }
}

pub fn date(text: Str) -> Date { Date.parse(text) else panic("not a date") }

pub fn between(from: Str, to: Str) -> Span { Span { from: at(from), to: at(to) } }

// What /proc/PID/stat has. `code` is the status that a wait for the process would give.
pub fn stat_line(name: Str, state: Str, threads: Int, code: Int) -> Text {
  "7 ({name}) {state} {"0 ".repeat(16)}{threads} {"0 ".repeat(31)}{code}\n"
}

pub fn zone_named(name: Str) -> Zone { tzdata.load(name) else panic("no such zone") }

pub fn station_at(latitude: Latitude, longitude: Longitude, zone_name: Str) -> Station {
  Station.new(Sky { latitude, longitude, depression: 12.0 }, zone_named(zone_name))
}

pub data ListedGap { from: Text, to: Text, cause: Text }

// Reads the list at the end of a report.
pub fn gaps_in(report: Str) -> List<ListedGap> {
  (_, listed) = report.cut_text("Gaps:\n")
  (listed else "").lines().map(read_gap)
}

// A gap's times, length and cause are set apart by two or more spaces.
fn read_gap(line: Str) -> ListedGap {
  columns = line.split_text("  ").filter(column => not column.is_empty())
  [times, _length, cause] = columns else panic("not a gap")
  [from, _from_zone, "to", to, _to_zone] = times.words().list() else panic("not a gap's times")
  ListedGap { from, to, cause }
}

expect read_gap("  22:59:00 GMT to 23:00:00 GMT       1m 00s  time kept for closing files")
  == ListedGap { from: "22:59:00", to: "23:00:00", cause: "time kept for closing files" }
