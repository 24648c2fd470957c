// The processes that fall to whiledark when their parents are gone. That's where a command's end up
// if stet-exec, which keeps track of them, is killed.
import cores
import exec
import io
import queue
import tasks
import unix
import ./log

// A process ID can be used again, but not with the same start time.
data Process { pid: Int, start_time: Int? }

// Every orphan is taken for the command's. `inherited` are the children that whiledark began with,
// such as a `tee` for its log.
pub type Orphans { inherited: List<Process> }

pub fn adopt() -> Orphans {
  if Exec.adopt_orphans() is :failed(reason) { fail reason }
  Orphans { inherited: adopted() }
}

fn adopted() -> List<Process> {
  claim if succeeds {
    last Exec.adopted returned :ok(pids)
      and result.size == pids.size
      and every i in 0..pids.size { result[i].pid == pids[i] }
  }

  match Exec.adopted() {
    :ok(pids) => pids.map(pid => Process { pid, start_time: describe(pid)?.start_time })
    :failed(reason) => fail reason
  }
}

fn describe(pid: Int) -> unix.ProcessInfo? {
  if pid > 1 and Machine.process(pid) is :ok(info) { info } else { none }
}

fn Orphans.running(self) -> List<Int> {
  adopted().filter(process => not @inherited.has(process)).map(process => process.pid)
}

// Returns false if it can't tell.
pub fn Orphans.are_gone(self) -> Bool {
  claim if result {
    last adopted returned running and running.all(process => @inherited.has(process))
  }

  while Exec.reap() is :exited(_, _) | :killed(_, _) {}

  // One that exits while they're being listed may leave another, which the list would miss.
  (adopted() catch _ { return false }).all(process => @inherited.has(process))
    and Exec.unreaped() is :ok(exited)
    and exited.is_empty()
}

// Finding what an orphan has started takes a look at files, so a task of its own sends the signals.
pub shared port Unsent = queue.Queue<unix.SignalKind> { handle }

fn unsent(take request: queue.Request<unix.SignalKind>) -> queue.Response<unix.SignalKind> {
  Unsent.handle(request)
}

// Has the signal sent once to each orphan and to everything that it started, parents first.
pub fn signal(kind: unix.SignalKind) { _ = queue.try_put(unsent, kind) }

// Sends the signals as `work` asks for them.
pub fn Orphans.signaling<R: Owned>(self, work: fn() -> R) -> R {
  tasks.cancel_when(work, () => {
    while queue.pop(unsent) is :ok(kind) {
      @send(kind) catch reason { log.line("couldn't look for orphans: {reason}") }
    }
  })
}

fn Orphans.send(self, kind: unix.SignalKind) {
  if @running().is_empty() { return }

  // A process whose parent exits meanwhile becomes an orphan, so those are listed last.
  children = children_by_parent()
  var family = @running(), next = 0
  for pid in family { _ = Exec.signal_adopted(pid, kind) }
  while family.get(next) is some(parent) {
    next += 1
    for child in children.get(parent) else [] {
      if child.pid > 1 and child.start_time is some(start_time) and not family.has(child.pid) {
        _ = ProcessControl.signal_exact(child.pid, start_time, kind)
        family.push(child.pid)
      }
    }
  }
}

// If /proc can't be listed, a process is only found once it's an orphan itself.
fn children_by_parent() -> Map<Int, List<Process>> {
  // /proc is on no disk, but checking a path against the limits may look at one that hangs.
  names = tasks.limit_waits(
    250ms,
    () => cores.without_blocking(() => io.list_names("/proc")),
  ) catch _ {
    return Map()
  }

  var children = Map<Int, List<Process>>()
  for name in names {
    if name.to_int() is some(pid) and describe(pid) is some(info) {
      children.get_or_insert(info.parent, []).push(Process { pid, start_time: info.start_time })
    }
  }

  children
}
