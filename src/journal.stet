// A night's journal, which has one record on each line, in JSON. It's only ever added to, and each
// line stands alone, so a power cut can cost no more than the lines that were being written.
import io
import json { Json }
import time { Date }
import ./activity { Entry }
import ./plan { Plan }

pub type Record = plan(Plan) | entry(Entry)
pub Record is Json { is_saved = true }

// `plan` is the last one that was recorded, since the settings may have changed during the night.
pub data Journal { plan: Plan? = none, entries: List<Entry> = [], damaged_lines: Int = 0 }

// The most seconds by which a journal trails what has happened, while whiledark is running.
pub const write_interval = 60

// `nights` is the folder that has a station's journals and reports.
pub fn path(nights: Path, night: Date) -> Path {
  name = "{night}.jsonl"
  "{nights}/{name}"
}

// Returns none unless the file is a journal.
pub fn night_of(file_name: Str) -> Date? { Date.parse(try file_name.strip_suffix(".jsonl")) }

pub fn encode(records: [Record]) -> Text {
  records.map(record => "{json.encode(record)}\n").join("")
}

pub fn decode(contents: [u8]) -> Journal {
  var journal = Journal {}
  for line in contents.split('\n') {
    if line.is_empty() { continue }
    match decode_line(line) {
      some(:plan(recorded)) => journal.plan = recorded
      some(:entry(entry)) => journal.entries.push(entry)
      none => journal.damaged_lines += 1
    }
  }

  journal
}

fn decode_line(line: [u8]) -> Record? { json.try_decode<Record>(try line.utf8()) }

// Returns none if whiledark never ran that night, or if its journal has been taken away.
pub fn read(nights: Path, night: Date) -> Journal? {
  contents = io.read(path(nights, night)) catch io.Error { reason: :missing, .. } { return none }
  decode(contents)
}
