// How a run of the capture command ended, or why it never began. Any ending is a failure if the
// command hadn't been asked to stop. If it had, only one with a `crash_signal` is.
import json { Json }
import unix

pub type Ending =
  | exited(code: Int)
  | killed(signal: Int)
  | not_started(reason: Text)
  | lost
  | silent

pub Ending is Json

pub fn Ending.describe(self) -> Text {
  match self {
    :exited(code) => "the command exited with code {code}"
    :killed(signal) => "the command was killed by {signal_name(signal)}"
    :not_started(reason) => "the command couldn't be started ({reason})"
    :lost => "the command ended in an unknown way"
    :silent => "the command wrote nothing"
  }
}

// Returns the signal, if this is a crash even for a command that has been asked to stop. A script
// may pass on either stop signal as the other.
pub fn Ending.crash_signal(self) -> Int? {
  :killed(signal) = self else return none
  if signal == unix.SignalKind.term.number or signal == unix.SignalKind.int.number {
    none
  } else {
    signal
  }
}

pub fn signal_name(number: Int) -> Text {
  kind = unix.SignalKind.of_number(number) else return "signal {number}"
  "SIG{kind.name.upper_ascii()}"
}

expect Ending.killed(11).describe() == "the command was killed by SIGSEGV"
expect signal_name(33) == "signal 33"
