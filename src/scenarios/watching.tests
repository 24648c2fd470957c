// The watch for signs of life, and what becomes of a command that shows none.
import exec { Script }
import io
import server/scenarios { main_host, move_clock, power_loss, set_disk_fault, wait, write_file }
import ../activity { Activity }
import ./camera {
  crash_leaving_a_helper, exits_after, seconds_between_starts, stubborn_camera, write_frame,
  write_frame_at,
}
import ./machine {
  covered_seconds, gaps, start_at, stop, stop_and_move_on, tonight, wait_past, wait_until,
  with_camera, with_watch,
}

with scenarios

test "a silent command gets one stop signal and its whole closing time, and is then restarted" {
  with_watch("", () => {
    Exec.register_once("camera", stubborn_camera)
    whiledark = start_at(tonight("22:00:00"))
    write_frame_at("22:00:10")
    wait_until("22:00:29")
    wait(900ms)
    expect Exec.signals.is_empty()
    wait_until("22:00:31")
    expect Exec.signals == [:term] and whiledark.stderr().contains("the command wrote nothing")

    // What it writes as it closes is too late.
    write_frame_at("22:01:29")
    expect Exec.signals == [:term] and Exec.calls.size == 1
    wait_until("22:01:32")
    expect Exec.signals.has(:kill) and Exec.calls.size == 2
    stop_and_move_on(whiledark)
    expect gaps()[1] == "22:00:10 22:01:31 the command wrote nothing; waiting to restart"
  })
}

test "a camera that never writes is tried less and less often" {
  with_camera(`, "watch": "."`, () => {
    _ = start_at(tonight("22:00:00"))
    wait_until("22:06:40")

    // The watch takes a moment to be sure of a silence, and a restart comes on a whole second.
    expect seconds_between_starts() == [121 + 5, 121 + 10, 121 + 20]
  })
}

test "the pause after a silence starts over if the last sign came after a minute, and no sooner" {
  (last_sign, pause) = each((59, 10), (60, 5))
  with_watch("", () => {
    _ = start_at(tonight("22:00:00"))
    wait_until("22:00:25")
    for seconds in [15, 30, 45, last_sign] {
      wait_past(tonight("22:00:26") + Duration.from_seconds(seconds))
      write_frame()
    }

    wait_until("22:02:00")
    expect seconds_between_starts() == [21 + 5, last_sign + 1 + 20 + pause]
  })
}

test "a run that exits is covered up to its last sign, and not at all if it showed none" {
  has_sign = each(true, false)
  with_watch("", () => {
    Exec.register_once("camera", exits_after(16, 3))
    whiledark = start_at(tonight("22:00:00"))
    if has_sign { write_frame_at("22:00:04") }
    wait_until("22:00:25")
    stop_and_move_on(whiledark)
    from = if has_sign { "22:00:04" } else { "22:00:00" }
    expect gaps()[1] == "{from} 22:00:21 the command exited with code 3; waiting to restart"
  })
}

test "a sign just before an exit counts" {
  with_watch("", () => {
    Exec.register_once("camera", Script { steps: [:sleep(15_550ms)] })
    whiledark = start_at(tonight("22:00:00"))
    write_frame_at("22:00:15")
    wait_until("22:00:25")
    stop_and_move_on(whiledark)
    expect gaps()[1] == "22:00:15 22:00:21 the command exited with code 0; waiting to restart"
  })
}

test "what a crash left can't cover the time before it by writing" {
  with_watch(`, "closing_seconds": 3`, () => {
    whiledark = crash_leaving_a_helper(tonight("22:00:00"), 10)
    for _ in 0..10 {
      write_frame()
      wait(250ms)
    }

    wait_until("22:00:20")
    stop_and_move_on(whiledark)
    expect gaps()[1] == "22:00:00 22:00:15 the command exited with code 3; waiting to restart"
  })
}

test "a silence keeps its cause though the planned stop falls due, and the command is killed" {
  with_watch(`, "shortest_run_seconds": 30`, () => {
    Exec.register("camera", stubborn_camera)
    _ = start_at(tonight("05:30:00"))
    write_frame_at("05:30:05")
    wait_until("05:31:24")
    expect Exec.signals == [:term]
    wait_until("05:33:00")
    expect Exec.calls.size == 1 and Exec.signals.has(:kill)
    expect gaps()[1..] == [
      "05:30:05 05:30:13 the command wrote nothing; waiting to restart",
      "05:30:13 05:31:42 the command wrote nothing; too little time left to restart",
    ]
  })
}

test "a run that reaches a planned stop or a signal before it's found silent is covered up to then" {
  is_signaled = each(false, true)
  with_watch(`, "shortest_run_seconds": 1`, () => {
    whiledark = start_at(tonight("05:30:23"))
    wait_until("05:30:41")
    if is_signaled { stop(whiledark) }
    wait_until("05:33:00")
    expect covered_seconds() == if is_signaled { 18 } else { 19 }
  })
}

test "time that awaits a sign is still to come, and a power cut makes it a gap" {
  with_camera(`, "watch": ".", "silence_seconds": 600`, () => {
    _ = start_at(tonight("22:00:00"))
    write_frame_at("22:00:30")
    wait_until("22:04:30")
    expect gaps()[1..] == ["22:00:30 05:31:42 {Activity.not_yet_known.describe()}"]
    power_loss()
    move_clock(12h)
    expect gaps()[1..] == ["22:00:30 05:31:42 {Activity.interrupted.describe()}"]
  })
}

// Returns whether `change`, made ten seconds into a run, puts off its silence and covers that time.
fn is_sign(folder: Str, change: fn()) -> Bool {
  var is_put_off = false
  with_camera(", \"watch\": \"{folder}\", \"silence_seconds\": 20", () => {
    for path in ["cam/frames/a/b/old.fits", "cam/nights/notes/old", "elsewhere/x.fits"] {
      write_file(path, "x")
    }

    wait(1s)
    whiledark = start_at(tonight("22:00:00"))
    wait_until("22:00:10")
    main_host().run_function(change)
    wait_until("22:00:21")
    is_put_off = Exec.signals.is_empty()
    wait_until("22:00:32")
    expect Exec.signals == [:term]
    stop(whiledark)

    // The second run is covered up to the signal.
    expect covered_seconds() == if is_put_off { 10 } else { 6 }
  })

  is_put_off
}

test "a file that's created, written to or moved in is a sign, at any depth" {
  expect is_sign(
    "frames",
    () => match each(0..6) {
      0 => { _ = io.create_new("cam/frames/empty.fits", none) }
      1 => io.append_lines("cam/frames/a/b/old.fits", "x\n")
      2 => io.rename("elsewhere/x.fits", "cam/frames/a/x.fits")
      3 => io.rename("elsewhere", "cam/frames/a/b/c")
      4 => io.make_folders("cam/frames/new/newer")
      else => write_file("cam/frames/nights/x.fits", "x")
    } catch e {
      panic("{e}")
    },
  )
}

test "reading, deleting, moving out, and opening without writing aren't signs" {
  expect not is_sign(
    "frames",
    () => match each(0..6) {
      0 => { _ = io.read("cam/frames/a/b/old.fits") }
      1 => io.remove("cam/frames/a/b/old.fits")
      2 => io.remove_tree("cam/frames")
      3 => io.rename("cam/frames/a", "elsewhere/a")
      4 => { _ = io.open_to_write("cam/frames/a/b/old.fits") }
      else => write_file("cam/beside.fits", "x")
    } catch e {
      panic("{e}")
    },
  )
}

test "nothing in the station's nights/ is a sign, wherever the watched folder is" {
  expect not is_sign(
    each(".", "..", "nights", "nights/notes"),
    () => write_file("cam/nights/notes/new", "x"),
  )
}

test "a name that only begins like nights/ is watched" {
  expect is_sign(".", () => write_file("cam/nights.fits", "x"))
}

test "a folder that's deleted and made again is watched at once, and is no sign while it's empty" {
  is_filled = each(true, false)
  expect is_filled == is_sign("frames", () => {
    io.remove_tree("cam/frames") catch e { panic("{e}") }
    io.make_folders("cam/frames") catch e { panic("{e}") }
    if is_filled { write_frame() }
  })
}

test "old files that come back with their folder aren't signs, and watching resumes" {
  with_watch("", () => {
    whiledark = start_at(tonight("22:00:00"))
    wait_until("22:00:05")
    main_host().run_function(() => io.rename("cam/frames", "away") catch e { panic("{e}") })
    wait_until("22:00:10")
    expect whiledark.stderr().count("can't watch for signs of life") == 1
    main_host().run_function(() => io.rename("away", "cam/frames") catch e { panic("{e}") })
    wait_until("22:00:21")
    expect Exec.signals == [:term]
      and whiledark.stderr().contains("watching for signs of life again")
    write_frame_at("22:00:40")
    wait_until("22:00:59")
    expect Exec.signals == [:term]
  })
}

test "a watched disk that hangs gives no signs, and holds up no start, stop or exit" {
  with_watch(`, "shortest_run_seconds": 1`, () => {
    whiledark = start_at(tonight("05:30:00"))
    write_frame_at("05:30:05")
    wait(400ms)
    set_disk_fault(:stalled("cam/frames"))
    wait_until("05:30:41")
    expect Exec.signals == [:term] and seconds_between_starts() == [6 + 20 + 2 + 5]
    wait_until("05:30:42")
    expect Exec.signals == [:term, :term]
    whiledark.signal(:term)
    expect whiledark.wait_for_exit(2s) == 143 and covered_seconds() == 5 + 9
  })
}

// Writes a frame every 19 seconds, which is just often enough.
fn keep_writing(frames: Int) {
  for _ in 0..frames {
    write_frame()
    wait(19s)
  }
}

test "a camera that keeps writing is never silent, whatever happens to the clock or to whiledark" {
  with_watch("", () => {
    _ = start_at(tonight("22:00:00"))
    keep_writing(2)
    match each(0..7) {
      0 => move_clock(2h)
      1 => move_clock(-2h)
      2 => main_host().pause(900ms)
      3 => main_host().pause(25s)
      4 => main_host().pause(50s)
      5 => set_disk_fault(:stalled("cam/nights"))
      else => {
        // The camera is held up along with whiledark.
        main_host().pause(50s)
        wait(50s)
      }
    }

    keep_writing(5)
    expect Exec.calls.size == 1 and Exec.signals.is_empty()
  })
}

test "a sign during a hold-up covers none of it, and the silence is still found" {
  with_watch("", () => {
    whiledark = start_at(tonight("22:00:00"))
    wait_until("22:00:10")
    main_host().pause(15s)
    write_frame_at("22:00:12")
    wait_until("22:00:47")
    expect Exec.signals == [:term]
    stop(whiledark)
    expect covered_seconds() == 10
  })
}

test "a sign in the same hold-up as an exit covers nothing, since it may have come after it" {
  with_watch("", () => {
    Exec.register_once("camera", exits_after(12, 3))
    whiledark = start_at(tonight("22:00:00"))
    wait_until("22:00:10")
    main_host().pause(5s)
    write_frame_at("22:00:13")
    wait_until("22:00:17")
    stop(whiledark)
    expect covered_seconds() == 0
  })
}

test "a camera isn't silent for lack of watches, which the log says" {
  with_watch("", () => {
    main_host().edit_disk(disk => { disk.max_watches = 0 })
    whiledark = start_at(tonight("22:00:00"))
    keep_writing(3)
    expect Exec.signals.is_empty() and whiledark.stderr().contains("can't watch for signs of life")
  })
}
