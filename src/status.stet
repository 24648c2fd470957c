// What Linux says of one process, in /proc/PID/stat. stet-exec only tells how the command ended
// once everything that it started has ended too, and until then it leaves the command a zombie.
import exec
import io
import net
import ./ending { Ending }

// The file is kept open, so that looking at it again involves no path and no disk.
pub type StatusFile { file: io.File }

// `reaped` means that it has ended, and that its parent has taken its exit status.
pub type Status = running | ended(Ending) | reaped

// Returns none if the process is already gone, or is hidden. This has no time limit, since a busy
// machine could overrun any, and opening a file in /proc waits for no disk.
pub fn open(pid: Int) -> StatusFile? {
  StatusFile { file: io.open("/proc/{pid}/stat") catch _ { return none } }
}

// Returns none if it can't tell.
pub fn StatusFile.read(self) -> Status? {
  :ok(conn) = Exec.from_file(@file.handle, 0) else return none
  var line = List<u8>()
  if Net.read(conn, edit line, 4096) is :malformed { :reaped } else { parse(line) }
}

// The fields follow the program's name, which is in parentheses and can have anything in it.
fn parse(line: [u8]) -> Status? {
  fields = (try line.cut_last(')').1).words().list()
  (state, threads, code) = (try fields.get(0), try fields.get(17), try fields.get(49)?.to_int())

  // A process whose first thread has ended shows as a zombie, though its others still run.
  if not (state == "Z" and threads == "1") { return :running }
  signal = code & 0x7f
  :ended(if signal == 0 { :exited(code >> 8) } else { :killed(signal) })
}
