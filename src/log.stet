// What whiledark is doing, on standard error. The command shares that, and a pager or a terminal
// may stop reading it, so the lines wait in a queue and only a task of their own is held up.
import exec
import net
import queue
import system
import tasks

// Beyond this many waiting lines, new ones are dropped. The journal is the record that matters.
pub const backlog = 1000

pub shared port Lines = queue.Queue<Text> { handle }

fn lines(take request: queue.Request<Text>) -> queue.Response<Text> { Lines.handle(request) }

pub fn line(message: Str) { _ = queue.try_put(lines, message) }

// Prints the lines as `work` logs them, and gives those that are left a second when it ends.
pub fn printing<R: Owned>(work: fn() -> R) -> R {
  tasks.cancel_when(() => {
    result = work()
    queue.close(lines)
    _ = tasks.sleep(1s)
    result
  }, print_until_closed)
}

fn print_until_closed() {
  stream = Exec.standard_stream(:error)
  while queue.pop(lines) is :ok(message) {
    text = system.unquoted_line(message)
    if stream is :ok(conn) and Net.write(conn, "{text}\n") is not :closed { continue }

    // This blocks every task, but still works if the stream can't be opened again or has failed.
    Log.line("{text}")
  }
}
