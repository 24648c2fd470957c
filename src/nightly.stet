// Wires up the tasks of `run`. The runner starts and stops the command, and mustn't be held up. So
// the journal, the log, the orphans' signals and the watch each have a task of their own.
import error
import queue
import sockets
import tasks
import unix
import ./capture { Launcher }
import ./log { Lines }
import ./orphans { Unsent }
import ./runner { Runner }
import ./signs { Latest, Signs }
import ./station { Station }
import ./writer { Batch, Inbox }

// Runs until a signal arrives and the command has closed its files. The program then ends by that
// signal.
pub fn run(
  site: Station,
  launcher: Launcher,
  nights: Path,
  find_watched_folder: concurrent fn() -> Path fails error.Error,
) -> u8 {
  proved require launcher.closing == site.timing.closing
    and launcher.stop_signal == site.stop_signal

  with Latest = Signs {} {
    sockets.receive_signals([:term, :int, :hup], signals => {
      watch = site.watch else return run_tasks(site, launcher, nights, signals)
      signs.watch_until_exit(
        watch.folder,
        find_watched_folder,
        nights,
        () => run_tasks(site, launcher, nights, signals),
      )
    })
  }
}

fn run_tasks(site: Station, launcher: Launcher, nights: Path, signals: sockets.SignalQueue) -> u8 {
  proved require launcher.closing == site.timing.closing
    and launcher.stop_signal == site.stop_signal

  var runner = Runner.new(site, launcher, signals)
  with Inbox = queue.Queue<Batch>.new(1),
      Lines = queue.Queue<Text>.new(log.backlog),
      Unsent = queue.Queue<unix.SignalKind>.new(8) {
    signal = log.printing(() => {
      tasks.all(
        () => launcher.orphans.signaling(() => runner.run_until_signal()),
        () => writer.run(nights, site),
      ).0
    })

    Signals.exit_with_signal(signal)
    signal.exit_code()
  }
}
