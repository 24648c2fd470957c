// What a station was doing at some time. Everything but `capturing` is the cause of a gap.
import json { Json }
import ./ending { Ending, signal_name }
import ./span { Span }

pub type Activity =
  | capturing
  | blackout(reason: Text)
  | daylight
  | starting
  | closing
  | killed_while_closing
  | crashed_while_closing(signal: Int)
  | awaiting_restart(Ending)
  | too_late_to_restart(Ending)
  | too_late_to_start
  | clock_jumped
  | stalled
  | stopped(signal: Int)
  | interrupted
  | not_running
  | not_yet_known

pub Activity is Json

pub data Entry is Json { span: Span, activity: Activity }

// Whether it's also written for time that whiledark didn't watch: in advance for the rest of a
// night, or afterward for what the clock skipped.
pub fn Activity.is_presumed(self) -> Bool { self is :interrupted | :stopped(_) | :clock_jumped }

pub fn Activity.describe(self) -> Text {
  match self {
    :capturing => "capturing"
    :blackout(reason) => if reason.is_blank() { "blackout" } else { "blackout ({reason})" }
    :daylight => "it wasn't dark by the settings of that time"
    :starting => "the command was about to be started"
    :closing => "time kept for closing files"
    :killed_while_closing => "the command didn't close its files in time, and was killed"
    :crashed_while_closing(signal) => "{Ending.killed(signal).describe()} while closing its files"
    :awaiting_restart(ending) => "{ending.describe()}; waiting to restart"
    :too_late_to_restart(ending) => "{ending.describe()}; too little time left to restart"
    :too_late_to_start => "too little time left to start"
    :clock_jumped => "the machine slept, or its clock was set forward"
    :stalled => "whiledark was paused or held up, and couldn't watch the command"
    :stopped(signal) => "whiledark was stopped by {signal_name(signal)}"
    :interrupted => "whiledark left no record (a power cut, a kill or a full disk)"
    :not_running => "whiledark wasn't running"
    :not_yet_known => "still to come, or not recorded yet"
  }
}
