// Signs of life: what's written in the folder that the camera writes into. A thread of its own
// watches for them, since adding a watch on a disk that hangs blocks every task of its thread.
import cores
import error
import file_watch
import io
import queue
import system
import tasks
import unix

// The longest that the watch goes without saying what it has seen.
pub const interval = 200ms

// This leaves time for a disk to spin up.
const longest_first_look = 10s

// Linux doesn't say when a change was made, and a hold-up can make it old by the time it's read. So
// coverage goes by the earliest that a sign can have come, and silence by the latest.
pub data Signs {
  alive_at: MonotonicTime = MonotonicTime.distant_past(),     // a sign came at this time or later
  quiet_from: MonotonicTime = MonotonicTime.distant_past(),   // none came from this time
  quiet_until: MonotonicTime = MonotonicTime.distant_past(),  // up to this one
  trouble: Text? = none,                                      // why the folder isn't being watched
}

pub locked port Latest = Signs { get, set }

pub fn Signs.get(self) -> Signs { self }

pub fn Signs.set(edit self, take signs: Signs) { self = signs }

// `nights` is the real path of the station's nights/, in which nothing is a sign.
data Place { folder: Path, nights: Text }

locked port Watchers = cores.Crew<()>

// Gets one item: why the folder can't be read at the start, or none if it can.
locked port FirstLook = queue.Queue<Text?> { handle }

fn first_look(take request: queue.Request<Text?>) -> queue.Response<Text?> {
  FirstLook.handle(request)
}

// Keeps `Latest` up to date while `work` runs, and then ends the program with its exit code.
// Returning would wait for the watch, whose disk may hang. Even finding the folder looks at that
// disk, so it's left to the watch's thread. `name` is what the settings call it.
pub fn watch_until_exit(
  name: Str,
  find_folder: concurrent fn() -> Path fails error.Error,
  nights: Path,
  work: concurrent fn() -> u8,
) -> u8 {
  real_nights = io.real_path(nights)
  with Watchers = cores.Crew<()>.new(1), FirstLook = queue.Queue<Text?>.new(1) {
    cores.with_threads(
      Watchers,
      () => tasks.quit(start_watching(name) else work()),
      _ => {
        folder = find_folder() catch e { return report_first_look("{e}") }
        report_first_look(why_unreadable(folder))
        watch(Place { folder, nights: real_nights })
      },
    )
  }
}

// Returns an exit code if it can't.
fn start_watching(name: Str) -> u8? {
  if not Watchers.start(()) {
    return io.report(1, "whiledark: can't start a thread to watch")
  }

  // A launch would wait for that disk too, until the folder has been found once.
  problem = match tasks.limit_waits(longest_first_look, () => queue.pop(first_look)) {
    :ok(answer) => try answer
    else => "the disk of {name} isn't answering"
  }

  io.report(2, "whiledark: can't watch the folder: {system.unquoted_line(problem)}")
}

fn report_first_look(problem: Text?) { _ = queue.try_put(first_look, problem) }

fn why_unreadable(folder: Path) -> Text? {
  _ = io.list_names(folder) catch e { return "{e}" }
  none
}

fn watch(place: Place) {
  var signs = Signs { quiet_until: Clock.monotonic() }
  while not tasks.is_canceled() {
    began = Clock.monotonic()
    signs.follow(place) catch e {
      signs.trouble = "{e}"
      signs.quiet_until = max(signs.quiet_until, began)

      // Running out of watches says nothing about the camera. Each try walks the whole tree.
      is_blind = e.reason is :too_many
      if is_blind { signs.note_doubt() }
      Latest.set(signs)
      _ = tasks.sleep(if is_blind { 2s } else { interval })
    }
  }
}

// Watches the folder that's there now, until another takes its place.
fn Signs.follow(edit self, place: Place) {
  opened_at = Clock.monotonic()
  watched = identify(place.folder)
  top = io.real_path(place.folder)
  var tree = file_watch.watch_tree(place.folder, [])
  @trouble = none

  // A camera may make the folder and write in it before the watch is there.
  if Clock.monotonic() - opened_at > interval { @note_doubt() }
  since = @quiet_until - interval  // A file's time can be a little behind the clock.
  if not is_within(top, place.nights) and has_filled_since(place.folder, since) {
    @note_sign(since)
  }

  while not tasks.is_canceled() {
    Latest.set(self)
    began = Clock.monotonic()

    // Linux doesn't report a mount, or the removal of a folder that a process is in.
    if identify(place.folder) != watched { return }

    changes = tasks.limit_waits(interval, () => tree.next()) else []
    if changes.any(change => is_sign(change, top, place.nights)) { @note_sign(@quiet_until) }
    if changes.any(change => change.kind is :events_lost) { @note_doubt() }
    if changes.any(change => change.kind is :watch_ended) { return }

    // One read has room for hundreds of changes, so a short one has left none waiting.
    if changes.size < 100 {
      @quiet_until = began
      Latest.set(self)

      // Otherwise a camera that writes without a break would keep this thread busy.
      if not changes.is_empty() { _ = tasks.sleep(10ms) }
    }
  }
}

fn Signs.note_sign(edit self, earliest: MonotonicTime) {
  @alive_at = max(@alive_at, earliest)
  @quiet_from = Clock.monotonic()
}

// There may have been a sign that wasn't seen.
fn Signs.note_doubt(edit self) { @quiet_from = Clock.monotonic() }

// A folder that's removed and made again often gets the same inode, so its birth time is needed
// too. Keeping the folder open would also tell them apart, but then its disk couldn't be unmounted.
data Identity { device: Int, inode: Int, created: Int? }

fn identify(folder: Path) -> Identity {
  opened = io.Folder.open_to_read(folder)
  stat = opened.stat() else fail io.error(folder, :missing)
  created = if unix.FileInfo.id_of(opened.handle) is :ok(id) { id.created } else { none }
  Identity { device: stat.device, inode: stat.inode, created }
}

fn has_filled_since(folder: Path, since: MonotonicTime) -> Bool {
  stat = io.Folder.open_to_read(folder).stat() else fail io.error(folder, :missing)
  modified = stat.modified.moment()
  0s <= Clock.now() - modified <= Clock.monotonic() - since and not io.list_names(folder).is_empty()
}

// What's only listed was already there. If its folder has just arrived, that's a change of its own.
fn is_sign(change: unix.Change, top: Str, nights: Str) -> Bool {
  change.kind is :created | :written | :moved_here
    and not change.was_listed
    and not is_within("{top.trim_suffix("/")}/{change.name.utf8_lossy()}", nights)
}

fn is_within(path: Str, folder: Str) -> Bool {
  path.strip_prefix(folder) is some(rest) and (rest.is_empty() or rest.starts_with("/"))
}
