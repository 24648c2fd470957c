// The tests in scenarios/ run the real main on a simulated machine, and have a file for each
// subject. What they share is in scenarios/machine.tests and scenarios/camera.tests. Only this file
// can name main.
import exec { Script }
import io
import sim
import server/scenarios {
  main_host, move_clock, power_loss, read_file, run_command, set_disk_fault, wait, write_file,
}
import ./activity { Activity }
import ./ending { Ending }
import ./scenarios/camera {
  allow_leftovers, crash_leaving_a_helper, exit_leaving_something, exits_after, is_camera_loose,
  let_camera_loose, seconds_between_starts, sent, steady_camera, stubborn_camera, write_frame,
  write_frame_at,
}
import ./scenarios/machine {
  covered_seconds, gaps, listed_gaps, start_at, stop, stop_and_move_on, tonight, wait_past,
  wait_until, with_camera, with_watch,
}

with scenarios

// Runs a scene in which cam/station.json has these fields.
pub fn with_settings(fields: Str, scene: fn()) {
  contents = "\{{fields}}"
  scenarios.run(
    main,
    autostart: false,
    settings: ["TZ=GMT0BST,M3.5.0/1,M10.5.0"],
    files: [("cam/station.json", contents.bytes)],
    scene,
  )
}

test "a silent command gets one stop signal and its whole closing time, and is then restarted" {
  with_watch("", () => {
    Exec.register_once("camera", stubborn_camera)
    whiledark = start_at(tonight("22:00:00"))
    write_frame_at("22:00:10")
    wait_until("22:00:29")
    wait(900ms)
    expect Exec.signals.is_empty()
    wait_until("22:00:31")
    expect Exec.signals == [:term] and whiledark.stderr().contains("the command wrote nothing")

    // What it writes as it closes is too late.
    write_frame_at("22:01:29")
    expect Exec.signals == [:term] and Exec.calls.size == 1
    wait_until("22:01:32")
    expect Exec.signals.has(:kill) and Exec.calls.size == 2
    stop_and_move_on(whiledark)
    expect gaps()[1] == "22:00:10 22:01:31 the command wrote nothing; waiting to restart"
  })
}

test "a camera that never writes is tried less and less often" {
  with_camera(`, "watch": "."`, () => {
    _ = start_at(tonight("22:00:00"))
    wait_until("22:06:40")

    // The watch takes a moment to be sure of a silence, and a restart comes on a whole second.
    expect seconds_between_starts() == [121 + 5, 121 + 10, 121 + 20]
  })
}

test "the pause after a silence starts over if the last sign came after a minute, and no sooner" {
  (last_sign, pause) = each((59, 10), (60, 5))
  with_watch("", () => {
    _ = start_at(tonight("22:00:00"))
    wait_until("22:00:25")
    for seconds in [15, 30, 45, last_sign] {
      wait_past(tonight("22:00:26") + Duration.from_seconds(seconds))
      write_frame()
    }

    wait_until("22:02:00")
    expect seconds_between_starts() == [21 + 5, last_sign + 1 + 20 + pause]
  })
}

test "a run that exits is covered up to its last sign, and not at all if it showed none" {
  has_sign = each(true, false)
  with_watch("", () => {
    Exec.register_once("camera", exits_after(16, 3))
    whiledark = start_at(tonight("22:00:00"))
    if has_sign { write_frame_at("22:00:04") }
    wait_until("22:00:25")
    stop_and_move_on(whiledark)
    from = if has_sign { "22:00:04" } else { "22:00:00" }
    expect gaps()[1] == "{from} 22:00:21 the command exited with code 3; waiting to restart"
  })
}

test "a sign just before an exit counts" {
  with_watch("", () => {
    Exec.register_once("camera", Script { steps: [:sleep(15_550ms)] })
    whiledark = start_at(tonight("22:00:00"))
    write_frame_at("22:00:15")
    wait_until("22:00:25")
    stop_and_move_on(whiledark)
    expect gaps()[1] == "22:00:15 22:00:21 the command exited with code 0; waiting to restart"
  })
}

test "what a crash left can't cover the time before it by writing" {
  with_watch(`, "closing_seconds": 3`, () => {
    whiledark = crash_leaving_a_helper(tonight("22:00:00"), 10)
    for _ in 0..10 {
      write_frame()
      wait(250ms)
    }

    wait_until("22:00:20")
    stop_and_move_on(whiledark)
    expect gaps()[1] == "22:00:00 22:00:15 the command exited with code 3; waiting to restart"
  })
}

test "a silence keeps its cause though the planned stop falls due, and the command is killed" {
  with_watch(`, "shortest_run_seconds": 30`, () => {
    Exec.register("camera", stubborn_camera)
    _ = start_at(tonight("05:30:00"))
    write_frame_at("05:30:05")
    wait_until("05:31:24")
    expect Exec.signals == [:term]
    wait_until("05:33:00")
    expect Exec.calls.size == 1 and Exec.signals.has(:kill)
    expect gaps()[1..] == [
      "05:30:05 05:30:13 the command wrote nothing; waiting to restart",
      "05:30:13 05:31:42 the command wrote nothing; too little time left to restart",
    ]
  })
}

test "a run that reaches a planned stop or a signal before it's found silent is covered up to then" {
  is_signaled = each(false, true)
  with_watch(`, "shortest_run_seconds": 1`, () => {
    whiledark = start_at(tonight("05:30:23"))
    wait_until("05:30:41")
    if is_signaled { stop(whiledark) }
    wait_until("05:33:00")
    expect covered_seconds() == if is_signaled { 18 } else { 19 }
  })
}

test "time that awaits a sign is still to come, and a power cut makes it a gap" {
  with_camera(`, "watch": ".", "silence_seconds": 600`, () => {
    _ = start_at(tonight("22:00:00"))
    write_frame_at("22:00:30")
    wait_until("22:04:30")
    expect gaps()[1..] == ["22:00:30 05:31:42 {Activity.not_yet_known.describe()}"]
    power_loss()
    move_clock(12h)
    expect gaps()[1..] == ["22:00:30 05:31:42 {Activity.interrupted.describe()}"]
  })
}

// Returns whether `change`, made ten seconds into a run, puts off its silence and covers that time.
fn is_sign(folder: Str, change: fn()) -> Bool {
  var is_put_off = false
  with_camera(", \"watch\": \"{folder}\", \"silence_seconds\": 20", () => {
    for path in ["cam/frames/a/b/old.fits", "cam/nights/notes/old", "elsewhere/x.fits"] {
      write_file(path, "x")
    }

    wait(1s)
    whiledark = start_at(tonight("22:00:00"))
    wait_until("22:00:10")
    main_host().run_function(change)
    wait_until("22:00:21")
    is_put_off = Exec.signals.is_empty()
    wait_until("22:00:32")
    expect Exec.signals == [:term]
    stop(whiledark)

    // The second run is covered up to the signal.
    expect covered_seconds() == if is_put_off { 10 } else { 6 }
  })

  is_put_off
}

test "a file that's created, written to or moved in is a sign, at any depth" {
  expect is_sign(
    "frames",
    () => match each(0..6) {
      0 => { _ = io.create_new("cam/frames/empty.fits", none) }
      1 => io.append_lines("cam/frames/a/b/old.fits", "x\n")
      2 => io.rename("elsewhere/x.fits", "cam/frames/a/x.fits")
      3 => io.rename("elsewhere", "cam/frames/a/b/c")
      4 => io.make_folders("cam/frames/new/newer")
      else => write_file("cam/frames/nights/x.fits", "x")
    } catch e {
      panic("{e}")
    },
  )
}

test "reading, deleting, moving out, and opening without writing aren't signs" {
  expect not is_sign(
    "frames",
    () => match each(0..6) {
      0 => { _ = io.read("cam/frames/a/b/old.fits") }
      1 => io.remove("cam/frames/a/b/old.fits")
      2 => io.remove_tree("cam/frames")
      3 => io.rename("cam/frames/a", "elsewhere/a")
      4 => { _ = io.open_to_write("cam/frames/a/b/old.fits") }
      else => write_file("cam/beside.fits", "x")
    } catch e {
      panic("{e}")
    },
  )
}

test "nothing in the station's nights/ is a sign, wherever the watched folder is" {
  expect not is_sign(
    each(".", "..", "nights", "nights/notes"),
    () => write_file("cam/nights/notes/new", "x"),
  )
}

test "a name that only begins like nights/ is watched" {
  expect is_sign(".", () => write_file("cam/nights.fits", "x"))
}

test "a folder that's deleted and made again is watched at once, and is no sign while it's empty" {
  is_filled = each(true, false)
  expect is_filled == is_sign("frames", () => {
    io.remove_tree("cam/frames") catch e { panic("{e}") }
    io.make_folders("cam/frames") catch e { panic("{e}") }
    if is_filled { write_frame() }
  })
}

test "old files that come back with their folder aren't signs, and watching resumes" {
  with_watch("", () => {
    whiledark = start_at(tonight("22:00:00"))
    wait_until("22:00:05")
    main_host().run_function(() => io.rename("cam/frames", "away") catch e { panic("{e}") })
    wait_until("22:00:10")
    expect whiledark.stderr().count("can't watch for signs of life") == 1
    main_host().run_function(() => io.rename("away", "cam/frames") catch e { panic("{e}") })
    wait_until("22:00:21")
    expect Exec.signals == [:term]
      and whiledark.stderr().contains("watching for signs of life again")
    write_frame_at("22:00:40")
    wait_until("22:00:59")
    expect Exec.signals == [:term]
  })
}

test "a watched disk that hangs gives no signs, and holds up no start, stop or exit" {
  with_watch(`, "shortest_run_seconds": 1`, () => {
    whiledark = start_at(tonight("05:30:00"))
    write_frame_at("05:30:05")
    wait(400ms)
    set_disk_fault(:stalled("cam/frames"))
    wait_until("05:30:41")
    expect Exec.signals == [:term] and seconds_between_starts() == [6 + 20 + 2 + 5]
    wait_until("05:30:42")
    expect Exec.signals == [:term, :term]
    whiledark.signal(:term)
    expect whiledark.wait_for_exit(2s) == 143 and covered_seconds() == 5 + 9
  })
}

// Writes a frame every 19 seconds, which is just often enough.
fn keep_writing(frames: Int) {
  for _ in 0..frames {
    write_frame()
    wait(19s)
  }
}

test "a camera that keeps writing is never silent, whatever happens to the clock or to whiledark" {
  with_watch("", () => {
    _ = start_at(tonight("22:00:00"))
    keep_writing(2)
    match each(0..7) {
      0 => move_clock(2h)
      1 => move_clock(-2h)
      2 => main_host().pause(900ms)
      3 => main_host().pause(25s)
      4 => main_host().pause(50s)
      5 => set_disk_fault(:stalled("cam/nights"))
      else => {
        // The camera is held up along with whiledark.
        main_host().pause(50s)
        wait(50s)
      }
    }

    keep_writing(5)
    expect Exec.calls.size == 1 and Exec.signals.is_empty()
  })
}

test "a sign during a hold-up covers none of it, and the silence is still found" {
  with_watch("", () => {
    whiledark = start_at(tonight("22:00:00"))
    wait_until("22:00:10")
    main_host().pause(15s)
    write_frame_at("22:00:12")
    wait_until("22:00:47")
    expect Exec.signals == [:term]
    stop(whiledark)
    expect covered_seconds() == 10
  })
}

test "a sign in the same hold-up as an exit covers nothing, since it may have come after it" {
  with_watch("", () => {
    Exec.register_once("camera", exits_after(12, 3))
    whiledark = start_at(tonight("22:00:00"))
    wait_until("22:00:10")
    main_host().pause(5s)
    write_frame_at("22:00:13")
    wait_until("22:00:17")
    stop(whiledark)
    expect covered_seconds() == 0
  })
}

test "a camera isn't silent for lack of watches, which the log says" {
  with_watch("", () => {
    main_host().edit_disk(disk => { disk.max_watches = 0 })
    whiledark = start_at(tonight("22:00:00"))
    keep_writing(3)
    expect Exec.signals.is_empty() and whiledark.stderr().contains("can't watch for signs of life")
  })
}

// A plain model of the night's last minutes, written from the rules in NOTES.md. Its times are in
// seconds from when whiledark is started.
const until_dawn = 300

type Time = Int where 0 <= it < until_dawn

type Length = Int where 1 <= it <= 70

data Run { seconds: Length, is_failure: Bool, ignores_signals: Bool, leaves: Leftover }

// What's still running when the command has ended, and for how many more seconds if it isn't
// killed.
type Leftover = nothing | tracked(Length) | loose(Length)

fn Run.lingers(self) -> Int {
  match @leaves {
    :nothing => 0
    :tracked(seconds) | :loose(seconds) => seconds
  }
}

// It takes its time over a stop signal, or else ends at once and leaves nothing.
fn Run.is_slow(self) -> Bool { @ignores_signals or @leaves is not :nothing }

// Once `runs` are used up, the command keeps going until it's stopped. A disk that hangs
// does so until dawn, and should change nothing.
data Night {
  shortest_run: Length,
  closing: Length,
  blackouts: List<(Time, Length)>,
  spoiled: List<(Time, Length)>,
  runs: List<Run>,
  disk_hangs_at: Time?,
} where blackouts.size <= 3 and spoiled.size <= 3 and runs.size <= 6

// `failed` has the seconds whose gap names an exit, and `silent` those whose gap names a silence.
data Outcome {
  starts: List<Int> = [],
  stops: List<Int> = [],
  kills: List<Int> = [],
  covered: List<Int> = [],
  spoiled: List<Int> = [],
  failed: List<Int> = [],
  silent: List<Int> = [],
}

fn Night.room_at(self, time: Int) -> Int {
  var end = time
  while end < until_dawn and not @blackouts.any(((from, length)) => from <= end < from + length) {
    end += 1
  }

  end - time
}

fn Night.expected(self) -> Outcome {
  var outcome = Outcome {}, time = 0, pause = 0
  var failed_at: Int? = none
  while time < until_dawn {
    if @room_at(time) < @shortest_run + @closing {
      time += 1
      continue
    }

    if failed_at.take() is some(from) { outcome.failed.append(@allowed_between(from, time)) }
    stop_at = time + @room_at(time) - @closing
    run = @runs.get(outcome.starts.size)
    ends_at = time + (run?.seconds else until_dawn)
    gone_at = ends_at + (run?.lingers() else 0)
    outcome.starts.push(time)

    // The command is gone halfway through its last second, so that one isn't covered.
    if ends_at <= stop_at {
      for second in time..ends_at - 1 { outcome.covered.push(second) }
      failed_at = ends_at - 1
      pause = if pause == 0 or ends_at - time >= 60 { 5 } else { min(2 * pause, 300) }
      time = ends_at + pause
      if gone_at > ends_at {
        outcome.stops.push(ends_at)
        if gone_at > ends_at + @closing { outcome.kills.push(ends_at + @closing) }

        // Seeing that all of it is gone takes a step.
        time = max(time, min(gone_at, ends_at + @closing) + 1)
      }
    } else {
      for second in time..stop_at { outcome.covered.push(second) }
      outcome.stops.push(stop_at)
      (time, pause) = (stop_at + @closing, 0)
      if (run?.is_slow() else false) and gone_at > time { outcome.kills.push(time) }
    }
  }

  if failed_at is some(from) { outcome.failed.append(@allowed_between(from, until_dawn)) }
  @spoil(outcome)
}

// Spoiled time comes off what was covered, and changes nothing else.
fn Night.spoil(self, outcome: Outcome) -> Outcome {
  spoiled =
    outcome.covered.filter(time => @spoiled.any(((from, length)) => from <= time < from + length))
  Outcome { ..outcome, covered: outcome.covered.filter(time => not spoiled.has(time)), spoiled }
}

fn Night.allowed_between(self, from: Int, to: Int) -> List<Int> {
  List.filled_by(max(to - from, 0), i => from + i).filter(time => @room_at(time) > 0)
}

fn modeled(time: Int) -> Moment {
  tonight("05:31:42") + Duration.from_seconds(time - until_dawn)
}

fn on_the_clock(time: Int) -> Text { "{modeled(time)}"[11..19] }

fn Night.settings(self) -> Text {
  blackouts = @blackouts.map(((from, length)) => {
    "\{\"from\": \"{on_the_clock(from)}\", \"to\": \"{on_the_clock(from + length)}\"}"
  })

  spoiled = @spoiled.map(((from, length)) => {
    (start, end) = (on_the_clock(from), on_the_clock(from + length))
    "\{\"from\": \"2027-03-02 {start}\", \"to\": \"2027-03-02 {end}\"}"
  })

  """
    , "shortest_run_seconds": {@shortest_run}, "closing_seconds": {@closing},
    "blackouts": [{blackouts.join(", ")}], "spoiled": [{spoiled.join(", ")}]
    """
}

fn Run.code(self) -> Int {
  if @is_failure { 1 } else { 0 }
}

fn Run.script(self) -> Script {
  lasts = if @leaves is :tracked(lingers) { @seconds + lingers } else { @seconds }
  Script { ..exits_after(lasts, @code()), ignores_signals: @is_slow() }
}

// Makes the latest run leave something behind when it ends, and has that end in its turn. `age` is
// the number of seconds since it started, less a half.
fn Run.play(self, age: Int, is_closing: Bool) {
  if @leaves is :tracked(_) and age == @seconds - 1 and not is_closing {
    exit_leaving_something(@code())
  }

  if @leaves is :loose(lingers) {
    if age == @seconds - 1 { let_camera_loose(ignores_signals: true) }
    if age == @seconds - 1 + lingers {
      for edit orphan in Exec.orphans { orphan.is_running = false }
    }
  }
}

fn Outcome.read_report(edit self) {
  missed = listed_gaps().map(gap => (tonight(gap.from), tonight(gap.to), gap.cause))
  for time in 0..until_dawn {
    match missed.first_where(((from, to, _)) => from <= modeled(time) < to) {
      none => @covered.push(time)
      some((_, _, cause)) => {
        if cause == "spoiled" { @spoiled.push(time) }
        if cause.starts_with("the command exited") { @failed.push(time) }
        if cause.starts_with("the command wrote nothing") { @silent.push(time) }
      }
    }
  }
}

test "starts, stops and the report agree with a plain model" (night: Night) {
  set_time_limit(120s)
  with_camera(night.settings(), () => {
    for start, run in night.runs {
      Exec.register_once("camera", run.script())
      allow_leftovers(start)
    }

    _ = start_at(modeled(0))
    var seen = Outcome {}, kills = 0, is_killed = false
    for time in 0..=until_dawn {
      wait_past(modeled(time))
      if night.disk_hangs_at == time { set_disk_fault(:stalled("cam/nights"), optional: true) }
      while seen.stops.size < sent(:term) { seen.stops.push(time) }
      if kills < sent(:kill) {
        seen.kills.push(time)
        (kills, is_killed) = (sent(:kill), true)
      }

      while seen.starts.size < Exec.calls.size {
        expect not is_camera_loose()
        seen.starts.push(time)
        is_killed = false
      }

      if not is_killed
          and seen.starts.last() is some(started)
          and night.runs.get(seen.starts.size - 1) is some(run) {
        run.play(time - started, is_closing: seen.stops.any(stop => stop > started))
      }
    }

    set_disk_fault(:ok)
    wait(71s)
    expect read_file("cam/nights/2027-03-01.txt") == run_command("report cam").stdout
    expect not is_camera_loose() and sent(:kill) == kills

    seen.read_report()
    expect seen == night.expected()
    expect not gaps().any(gap => gap.ends_with(Activity.interrupted.describe()))
  })
}

// The same minutes with a watch. Things then happen between seconds, so this model counts tenths.
// During a burst, a frame is written halfway through every third second, whatever is running.
data WatchedNight {
  shortest_run: Length,
  closing: Length,
  blackouts: List<(Time, Length)>,
  spoiled: List<(Time, Length)>,
  silence: ShortSilence,
  bursts: List<(Time, Length)>,
  cameras: List<Camera>,
} where blackouts.size <= 3 and spoiled.size <= 3 and bursts.size <= 6 and cameras.size <= 6

type ShortSilence = Int where 5 <= it <= 40

type Camera = exits(Length) | obeys | ignores_signals

fn WatchedNight.unwatched(self) -> Night {
  Night {
    shortest_run: @shortest_run,
    closing: @closing,
    blackouts: @blackouts,
    spoiled: @spoiled,
    runs: [],
    disk_hangs_at: none,
  }
}

fn WatchedNight.has_frame(self, second: Int) -> Bool {
  second % 3 == 0 and @bursts.any(((from, length)) => from <= second < from + length)
}

// Returns when a run ends, why if it fails, and the second of its last sign or else of its launch.
// An exit is seen a tenth late, and a silence three tenths, or four if there was no sign.
fn WatchedNight.follow(self, camera: Camera, launch: Int, stop_at: Int) -> (Int, Ending?, Int) {
  var silent_at = launch + @silence * 10 + 4, last_sign = launch / 10
  for tenth in launch..=stop_at {
    if camera is :exits(seconds) and tenth == launch + seconds * 10 - 4 {
      return (tenth, :exited(1), last_sign)
    }

    if tenth == silent_at { return (tenth, :silent, last_sign) }
    if tenth % 10 == 5 and @has_frame(tenth / 10) {
      (silent_at, last_sign) = (tenth + @silence * 10 + 3, tenth / 10)
    }
  }

  (stop_at, none, last_sign)
}

// The test looks halfway through each second.
fn when_seen(tenth: Int) -> Int { (tenth + 4) / 10 }

fn WatchedNight.expected(self) -> Outcome {
  night = @unwatched()
  var outcome = Outcome {}, tenth = 0, pause = 0

  // What each second is put down to, unless a later run says otherwise.
  var causes = List<Ending?>.filled(until_dawn, none)
  while tenth < until_dawn * 10 {
    second = tenth.ceil_div(10)
    launch = second * 10
    if night.room_at(second) < @shortest_run + @closing {
      tenth = (second + 1) * 10
      continue
    }

    camera = @cameras.get(outcome.starts.size) else Camera.obeys
    outcome.starts.push(when_seen(launch))
    stop_at = second + night.room_at(second) - @closing
    (end, failure, last_sign) = @follow(camera, launch, stop_at * 10)
    covered_until = if failure is none { stop_at } else { last_sign }
    for time in second..covered_until { outcome.covered.push(time) }
    for time in second..until_dawn {
      causes[time] = if time < covered_until { none } else { failure }
    }

    if failure is none {
      (tenth, pause) = (end + @closing * 10, 0)
    } else {
      ran_for = if failure is some(:silent) { last_sign * 10 - launch } else { end - launch }
      pause = if pause == 0 or ran_for >= 600 { 5 } else { min(2 * pause, 300) }
      tenth = end + pause * 10
    }

    if failure is some(:exited(_)) { continue }
    outcome.stops.push(when_seen(end))
    if camera is :ignores_signals {
      outcome.kills.push(when_seen(end + @closing * 10))
      if failure is not none { tenth = max(tenth, (end / 10 + @closing + 1) * 10) }
    }
  }

  allowed = night.allowed_between(0, until_dawn)
  outcome.failed = allowed.filter(time => causes[time] is some(:exited(_)))
  outcome.silent = allowed.filter(time => causes[time] is some(:silent))
  night.spoil(outcome)
}

fn Camera.script(self) -> Script {
  match self {
    :exits(seconds) => exits_after(seconds, 1)
    :obeys => steady_camera
    :ignores_signals => stubborn_camera
  }
}

test "with a watch, starts, stops and the report agree with a plain model" (night: WatchedNight) {
  set_time_limit(120s)
  sim.set_max_delay(0ms)  // Slow calls would shift the watch's rounds, and with them those tenths.
  watch = ", \"watch\": \"frames\", \"silence_seconds\": {night.silence}"
  with_camera(night.unwatched().settings() + watch, () => {
    for camera in night.cameras { Exec.register_once("camera", camera.script()) }
    write_file("cam/frames/old.fits", "x")
    _ = start_at(modeled(0))
    var seen = Outcome {}, kills = 0
    for time in 0..=until_dawn {
      wait_past(modeled(time))
      if night.has_frame(time) { write_frame() }
      while seen.starts.size < Exec.calls.size { seen.starts.push(time) }
      while seen.stops.size < sent(:term) { seen.stops.push(time) }
      if kills < sent(:kill) {
        seen.kills.push(time)
        kills = sent(:kill)
      }
    }

    wait(71s)
    seen.read_report()
    expect seen == night.expected()
    expect not gaps().any(gap => gap.ends_with(Activity.interrupted.describe()))
  })
}
