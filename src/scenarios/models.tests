// The whole program against two plain models, one without a watch and one with it.
import exec { Script }
import sim
import server/scenarios { read_file, run_command, set_disk_fault, wait, write_file }
import ../activity { Activity }
import ../ending { Ending }
import ./camera {
  allow_leftovers, exit_leaving_something, exits_after, is_camera_loose, let_camera_loose, sent,
  steady_camera, stubborn_camera, write_frame,
}
import ./machine { gaps, listed_gaps, start_at, tonight, wait_past, with_camera }

with scenarios

// A plain model of the night's last minutes, written from the rules in README.md and NOTES.md. Its
// times are in seconds from when whiledark is started.
const until_dawn = 300

type Time = Int where 0 <= it < until_dawn

type Length = Int where 1 <= it <= 70

data Run { seconds: Length, is_failure: Bool, ignores_signals: Bool, leaves: Leftover }

// What's still running when the command has ended, and for how many more seconds if it isn't
// killed.
type Leftover = nothing | tracked(Length) | loose(Length)

fn Run.lingers(self) -> Int {
  match @leaves {
    :nothing => 0
    :tracked(seconds) | :loose(seconds) => seconds
  }
}

// It takes its time over a stop signal, or else ends at once and leaves nothing.
fn Run.is_slow(self) -> Bool { @ignores_signals or @leaves is not :nothing }

// Once `runs` are used up, the command keeps going until it's stopped. A disk that hangs
// does so until dawn, and should change nothing.
data Night {
  shortest_run: Length,
  closing: Length,
  blackouts: List<(Time, Length)>,
  spoiled: List<(Time, Length)>,
  runs: List<Run>,
  disk_hangs_at: Time?,
} where blackouts.size <= 3 and spoiled.size <= 3 and runs.size <= 6

// `failed` has the seconds whose gap names an exit, and `silent` those whose gap names a silence.
data Outcome {
  starts: List<Int> = [],
  stops: List<Int> = [],
  kills: List<Int> = [],
  covered: List<Int> = [],
  spoiled: List<Int> = [],
  failed: List<Int> = [],
  silent: List<Int> = [],
}

fn Night.room_at(self, time: Int) -> Int {
  var end = time
  while end < until_dawn and not @blackouts.any(((from, length)) => from <= end < from + length) {
    end += 1
  }

  end - time
}

fn Night.expected(self) -> Outcome {
  var outcome = Outcome {}, time = 0, pause = 0
  var failed_at: Int? = none
  while time < until_dawn {
    if @room_at(time) < @shortest_run + @closing {
      time += 1
      continue
    }

    if failed_at.take() is some(from) { outcome.failed.append(@allowed_between(from, time)) }
    stop_at = time + @room_at(time) - @closing
    run = @runs.get(outcome.starts.size)
    ends_at = time + (run?.seconds else until_dawn)
    gone_at = ends_at + (run?.lingers() else 0)
    outcome.starts.push(time)

    // The command is gone halfway through its last second, so that one isn't covered.
    if ends_at <= stop_at {
      for second in time..ends_at - 1 { outcome.covered.push(second) }
      failed_at = ends_at - 1
      pause = if pause == 0 or ends_at - time >= 60 { 5 } else { min(2 * pause, 300) }
      time = ends_at + pause
      if gone_at > ends_at {
        outcome.stops.push(ends_at)
        if gone_at > ends_at + @closing { outcome.kills.push(ends_at + @closing) }

        // Seeing that all of it is gone takes a step.
        time = max(time, min(gone_at, ends_at + @closing) + 1)
      }
    } else {
      for second in time..stop_at { outcome.covered.push(second) }
      outcome.stops.push(stop_at)
      (time, pause) = (stop_at + @closing, 0)
      if (run?.is_slow() else false) and gone_at > time { outcome.kills.push(time) }
    }
  }

  if failed_at is some(from) { outcome.failed.append(@allowed_between(from, until_dawn)) }
  @spoil(outcome)
}

// Spoiled time comes off what was covered, and changes nothing else.
fn Night.spoil(self, outcome: Outcome) -> Outcome {
  spoiled =
    outcome.covered.filter(time => @spoiled.any(((from, length)) => from <= time < from + length))
  Outcome { ..outcome, covered: outcome.covered.filter(time => not spoiled.has(time)), spoiled }
}

fn Night.allowed_between(self, from: Int, to: Int) -> List<Int> {
  List.filled_by(max(to - from, 0), i => from + i).filter(time => @room_at(time) > 0)
}

fn modeled(time: Int) -> Moment {
  tonight("05:31:42") + Duration.from_seconds(time - until_dawn)
}

fn on_the_clock(time: Int) -> Text { "{modeled(time)}"[11..19] }

fn Night.settings(self) -> Text {
  blackouts = @blackouts.map(((from, length)) => {
    "\{\"from\": \"{on_the_clock(from)}\", \"to\": \"{on_the_clock(from + length)}\"}"
  })

  spoiled = @spoiled.map(((from, length)) => {
    (start, end) = (on_the_clock(from), on_the_clock(from + length))
    "\{\"from\": \"2027-03-02 {start}\", \"to\": \"2027-03-02 {end}\"}"
  })

  """
    , "shortest_run_seconds": {@shortest_run}, "closing_seconds": {@closing},
    "blackouts": [{blackouts.join(", ")}], "spoiled": [{spoiled.join(", ")}]
    """
}

fn Run.code(self) -> Int {
  if @is_failure { 1 } else { 0 }
}

fn Run.script(self) -> Script {
  lasts = if @leaves is :tracked(lingers) { @seconds + lingers } else { @seconds }
  Script { ..exits_after(lasts, @code()), ignores_signals: @is_slow() }
}

// Makes the latest run leave something behind when it ends, and has that end in its turn. `age` is
// the number of seconds since it started, less a half.
fn Run.play(self, age: Int, is_closing: Bool) {
  if @leaves is :tracked(_) and age == @seconds - 1 and not is_closing {
    exit_leaving_something(@code())
  }

  if @leaves is :loose(lingers) {
    if age == @seconds - 1 { let_camera_loose(ignores_signals: true) }
    if age == @seconds - 1 + lingers {
      for edit orphan in Exec.orphans { orphan.is_running = false }
    }
  }
}

fn Outcome.read_report(edit self) {
  missed = listed_gaps().map(gap => (tonight(gap.from), tonight(gap.to), gap.cause))
  for time in 0..until_dawn {
    match missed.first_where(((from, to, _)) => from <= modeled(time) < to) {
      none => @covered.push(time)
      some((_, _, cause)) => {
        if cause == "spoiled" { @spoiled.push(time) }
        if cause.starts_with("the command exited") { @failed.push(time) }
        if cause.starts_with("the command wrote nothing") { @silent.push(time) }
      }
    }
  }
}

test "starts, stops and the report agree with a plain model" (night: Night) {
  set_time_limit(120s)
  with_camera(night.settings(), () => {
    for start, run in night.runs {
      Exec.register_once("camera", run.script())
      allow_leftovers(start)
    }

    _ = start_at(modeled(0))
    var seen = Outcome {}, kills = 0, is_killed = false
    for time in 0..=until_dawn {
      wait_past(modeled(time))
      if night.disk_hangs_at == time { set_disk_fault(:stalled("cam/nights"), optional: true) }
      while seen.stops.size < sent(:term) { seen.stops.push(time) }
      if kills < sent(:kill) {
        seen.kills.push(time)
        (kills, is_killed) = (sent(:kill), true)
      }

      while seen.starts.size < Exec.calls.size {
        expect not is_camera_loose()
        seen.starts.push(time)
        is_killed = false
      }

      if not is_killed
          and seen.starts.last() is some(started)
          and night.runs.get(seen.starts.size - 1) is some(run) {
        run.play(time - started, is_closing: seen.stops.any(stop => stop > started))
      }
    }

    set_disk_fault(:ok)
    wait(71s)
    expect read_file("cam/nights/2027-03-01.txt") == run_command("report cam").stdout
    expect not is_camera_loose() and sent(:kill) == kills

    seen.read_report()
    expect seen == night.expected()
    expect not gaps().any(gap => gap.ends_with(Activity.interrupted.describe()))
  })
}

// The same minutes with a watch. Things then happen between seconds, so this model counts tenths.
// During a burst, a frame is written halfway through every third second, whatever is running.
data WatchedNight {
  shortest_run: Length,
  closing: Length,
  blackouts: List<(Time, Length)>,
  spoiled: List<(Time, Length)>,
  silence: ShortSilence,
  bursts: List<(Time, Length)>,
  cameras: List<Camera>,
} where blackouts.size <= 3 and spoiled.size <= 3 and bursts.size <= 6 and cameras.size <= 6

type ShortSilence = Int where 5 <= it <= 40

type Camera = exits(Length) | obeys | ignores_signals

fn WatchedNight.unwatched(self) -> Night {
  Night {
    shortest_run: @shortest_run,
    closing: @closing,
    blackouts: @blackouts,
    spoiled: @spoiled,
    runs: [],
    disk_hangs_at: none,
  }
}

fn WatchedNight.has_frame(self, second: Int) -> Bool {
  second % 3 == 0 and @bursts.any(((from, length)) => from <= second < from + length)
}

// Returns when a run ends, why if it fails, and the second of its last sign or else of its launch.
// An exit is seen a tenth late, and a silence three tenths, or four if there was no sign.
fn WatchedNight.follow(self, camera: Camera, launch: Int, stop_at: Int) -> (Int, Ending?, Int) {
  var silent_at = launch + @silence * 10 + 4, last_sign = launch / 10
  for tenth in launch..=stop_at {
    if camera is :exits(seconds) and tenth == launch + seconds * 10 - 4 {
      return (tenth, :exited(1), last_sign)
    }

    if tenth == silent_at { return (tenth, :silent, last_sign) }
    if tenth % 10 == 5 and @has_frame(tenth / 10) {
      (silent_at, last_sign) = (tenth + @silence * 10 + 3, tenth / 10)
    }
  }

  (stop_at, none, last_sign)
}

// The test looks halfway through each second.
fn when_seen(tenth: Int) -> Int { (tenth + 4) / 10 }

fn WatchedNight.expected(self) -> Outcome {
  night = @unwatched()
  var outcome = Outcome {}, tenth = 0, pause = 0

  // What each second is put down to, unless a later run says otherwise.
  var causes = List<Ending?>.filled(until_dawn, none)
  while tenth < until_dawn * 10 {
    second = tenth.ceil_div(10)
    launch = second * 10
    if night.room_at(second) < @shortest_run + @closing {
      tenth = (second + 1) * 10
      continue
    }

    camera = @cameras.get(outcome.starts.size) else Camera.obeys
    outcome.starts.push(when_seen(launch))
    stop_at = second + night.room_at(second) - @closing
    (end, failure, last_sign) = @follow(camera, launch, stop_at * 10)
    covered_until = if failure is none { stop_at } else { last_sign }
    for time in second..covered_until { outcome.covered.push(time) }
    for time in second..until_dawn {
      causes[time] = if time < covered_until { none } else { failure }
    }

    if failure is none {
      (tenth, pause) = (end + @closing * 10, 0)
    } else {
      ran_for = if failure is some(:silent) { last_sign * 10 - launch } else { end - launch }
      pause = if pause == 0 or ran_for >= 600 { 5 } else { min(2 * pause, 300) }
      tenth = end + pause * 10
    }

    if failure is some(:exited(_)) { continue }
    outcome.stops.push(when_seen(end))
    if camera is :ignores_signals {
      outcome.kills.push(when_seen(end + @closing * 10))
      if failure is not none { tenth = max(tenth, (end / 10 + @closing + 1) * 10) }
    }
  }

  allowed = night.allowed_between(0, until_dawn)
  outcome.failed = allowed.filter(time => causes[time] is some(:exited(_)))
  outcome.silent = allowed.filter(time => causes[time] is some(:silent))
  night.spoil(outcome)
}

fn Camera.script(self) -> Script {
  match self {
    :exits(seconds) => exits_after(seconds, 1)
    :obeys => steady_camera
    :ignores_signals => stubborn_camera
  }
}

test "with a watch, starts, stops and the report agree with a plain model" (night: WatchedNight) {
  set_time_limit(120s)
  sim.set_max_delay(0ms)  // Slow calls would shift the watch's rounds, and with them those tenths.
  watch = ", \"watch\": \"frames\", \"silence_seconds\": {night.silence}"
  with_camera(night.unwatched().settings() + watch, () => {
    for camera in night.cameras { Exec.register_once("camera", camera.script()) }
    write_file("cam/frames/old.fits", "x")
    _ = start_at(modeled(0))
    var seen = Outcome {}, kills = 0
    for time in 0..=until_dawn {
      wait_past(modeled(time))
      if night.has_frame(time) { write_frame() }
      while seen.starts.size < Exec.calls.size { seen.starts.push(time) }
      while seen.stops.size < sent(:term) { seen.stops.push(time) }
      if kills < sent(:kill) {
        seen.kills.push(time)
        kills = sent(:kill)
      }
    }

    wait(71s)
    seen.read_report()
    expect seen == night.expected()
    expect not gaps().any(gap => gap.ends_with(Activity.interrupted.describe()))
  })
}
