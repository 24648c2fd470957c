// Finds the faults that keep a script from ever starting, without running it. Whatever it can't be
// sure of is left to the launch.
import codec
import exec
import io
import system
import tasks

// Linux looks no further into a file than this to decide how to start it.
const head_size = 256

const windows_line_ends = "has Windows line ends"
const blanks = ascii_set(" \t")
const shells: List<Text> = ["sh", "ash", "bash", "dash", "ksh", "zsh"]

// Python's options that take no value.
const python_flags = ascii_set("bBdEiIOPqsSuvx")

// Returns a sentence that names the script and its fault.
pub fn why_unstartable(program: Setting) -> Text? {
  path = try exec.which(program)
  head = read_head(path) catch _ { return none }
  fault = try find_fault(head)
  if is_registered(path.display(), head) { none } else { "the script {path.display()} {fault}" }
}

fn read_head(path: Path) -> List<u8> {
  // This doesn't wait for a process that has leased the file.
  file = tasks.limit_waits(0s, () => io.open(path))
  var head = List<u8>()
  file.read_with(max_bytes: head_size, chunk => head.extend(chunk))
  head
}

fn find_fault(head: [u8]) -> Text? {
  // A compiled program has a NUL among its first bytes.
  rest = head.strip_prefix("#!") else return if head.has(0) { none } else { "has no #! line" }

  // As in Linux, all that follows the interpreter is one argument, and a CR is no blank.
  line = rest.cut('\n').0.cut(0).0.trim_chars(blanks)
  end = line.find_in(blanks) else line.size
  interpreter = system.decode_file_name(line[..end])
  argument = system.decode_file_name(line[end..].trim_chars(blanks))

  // An interpreter is never looked up in PATH.
  if find(if interpreter.has('/') { interpreter } else { "./{interpreter}" }) is some(path) {
    names: List<Text> = [path.display(), io.real_path(path) catch _ { "" }]
    return if names.any(name => trips_on_cr(name, argument)) { windows_line_ends } else { none }
  }

  if interpreter.ends_with("\r") { return windows_line_ends }
  if interpreter.is_empty() { return "names no interpreter after #!" }
  "needs the interpreter {interpreter}, which is missing or can't be run"
}

// Some interpreters don't mind a CR after their argument, as in `perl -w` or `env -S`.
fn trips_on_cr(interpreter: Str, argument: Str) -> Bool {
  word = (argument.strip_suffix("\r") else return false).trim()
  name = interpreter.cut_last('/').1 else interpreter
  if name == "env" { return not word.starts_with("-") and find(argument) is none }
  if name.starts_with("python") {
    return word.trim_prefix("-").bytes.all(b => python_flags.has(b))
  }

  shells.has(name)
}

fn find(program: Str) -> Path? { exec.which(system.any_setting(program)) }

// Linux can be told how to start other kinds of file, by their extension or their first bytes.
fn is_registered(name: Str, head: [u8]) -> Bool {
  folder: Path = "/proc/sys/fs/binfmt_misc"
  (io.list_names(folder) catch _ { return false }).any(format => {
    is_of_format(io.read_text("{folder}/{format}") catch _ { "" }, name, head)
  })
}

fn is_of_format(entry: Str, name: Str, head: [u8]) -> Bool {
  if not entry.starts_with("enabled\n") { return false }
  if field(entry, "extension") is some(extension) { return name.ends_with(extension) }

  (some(offset), some(magic)) =
    (field(entry, "offset")?.to_int(), hex_field(entry, "magic")) else return false
  mask = hex_field(entry, "mask") else List.filled(magic.size, u8(0xff))
  if mask.size != magic.size { return false }

  // Linux pads a short file with zeros.
  for i, byte in magic {
    if (((head.get(offset + i) else 0) ^ byte) & mask[i]) != 0 { return false }
  }

  true
}

fn field(entry: Str, name: Str) -> Str? {
  for line in entry.split('\n') {
    if line.strip_prefix("{name} ") is some(value) { return value }
  }

  none
}

fn hex_field(entry: Str, name: Str) -> List<u8>? { codec.from_hex(try field(entry, name)) }
