// Power cuts, a disk that is full, slow or hung, and a log that nobody reads.
import server/scenarios {
  move_clock, power_loss, read_file, run_command, set_disk_fault, start_command, wait, write_file,
}
import ../activity { Activity }
import ../log
import ./camera { exits_after, seconds_between_starts }
import ./machine {
  covered_seconds, floodlights, gaps, now, start_at, stop, tonight, wait_until, with_camera,
}

with scenarios

test "a power cut costs at most a minute of the record, and is explained" {
  with_camera("", () => {
    _ = start_at(tonight("22:00:00"))
    wait_until("22:02:30")
    power_loss()
    move_clock(12h)
    expect gaps()[1..] == ["22:02:00 05:31:42 {Activity.interrupted.describe()}"]
  })
}

test "each night of a run has its plan recorded, and a power cut explained" {
  with_camera("", () => {
    _ = start_at(tonight("22:00:00") - 24h)
    wait(10500ms)
    move_clock(tonight("18:50:00") + 500ms - now())
    wait_until("18:55:00")
    power_loss()
    move_clock(14h)
    write_file("cam/station.json", `{"latitude": 51.48, "longitude": 0, "sun_below_horizon": 80}`)
    expect run_command("report cam").stdout
      .starts_with("Night of 2027-03-01: dark from 18:51:59 GMT to 05:31:42 GMT")
    expect gaps().size == 1 and gaps()[0].ends_with(" 05:31:42 {Activity.interrupted.describe()}")
  })
}

test "capture goes on while the disk is full, and the journal catches up" {
  with_camera("", () => {
    whiledark = start_at(tonight("22:00:00"))
    wait(5s)
    set_disk_fault(:full)
    wait_until("22:03:30")
    set_disk_fault(:ok)
    wait_until("22:04:30")
    expect whiledark.stderr().contains("couldn't write the journal") and Exec.signals.is_empty()
    expect run_command("report cam").stdout.contains("Covered: 4m 00s")
  })
}

test "a slow disk doesn't make the stop late" {
  // The journal is written each minute from the start, so a write falls due this long before the
  // stop.
  early = each(0s, 1s, 10s, 29s, 30s, 31s, 45s, 59s)
  delay = each(1s, 9s)  // A write syncs three times, so it takes up to 27 seconds.
  with_camera(floodlights, () => {
    _ = start_at(tonight("22:53:00") - early)
    wait_until("22:57:30")
    set_disk_fault(:slow(delay))
    wait_until("22:58:59")
    expect Exec.signals.is_empty()
    wait_until("22:59:00")
    expect Exec.signals == [:term]
  })
}

test "a disk that hangs holds up no stop or start, and the journal catches up" {
  with_camera(floodlights, () => {
    _ = start_at(tonight("22:53:00"))
    wait_until("22:55:30")
    set_disk_fault(:stalled("cam/nights"))
    wait_until("22:59:00")
    expect Exec.signals == [:term]
    wait_until("23:02:00")
    expect Exec.calls.size == 2
    wait_until("23:03:00")
    set_disk_fault(:ok)
    wait_until("23:05:00")
    expect gaps().size == 4
      and gaps()[1..3] == [
        "22:59:00 23:00:00 time kept for closing files",
        "23:00:00 23:02:00 blackout (floodlights)",
      ]
  })
}

test "whiledark waits at its exit for a disk that hangs, and loses no record" {
  with_camera("", () => {
    whiledark = start_at(tonight("22:00:00"))
    wait_until("22:01:30")
    set_disk_fault(:stalled("cam/nights"))
    wait_until("22:10:00")
    whiledark.signal(:term)
    wait_until("22:12:00")
    expect Exec.signals == [:term] and whiledark.exit_code() is none
    set_disk_fault(:ok)
    expect whiledark.wait_for_exit(5s) == 143
    move_clock(12h)
    expect run_command("report cam").stdout.contains("Covered: 10m 00s")
    expect gaps() == [
      "18:51:59 22:00:00 whiledark wasn't running",
      "22:10:00 05:31:42 whiledark was stopped by SIGTERM",
    ]
  })
}

test "an earlier night's journal or report that hangs holds up no stop" {
  name = each("2027-02-28.jsonl", "2027-02-28.txt")
  with_camera(floodlights, () => {
    write_file("cam/nights/2027-02-28.jsonl", "")
    write_file("cam/nights/2027-02-28.txt", "")
    set_disk_fault(:stalled("cam/nights/{name}"))
    _ = start_at(tonight("22:53:00"))
    wait_until("22:59:00")
    expect Exec.signals == [:term]
  })
}

test "a log that nobody reads holds up no start or stop, however many lines are waiting" {
  set_time_limit(120s)
  with_camera("", () => {
    :ok(_unread, full) = Exec.pipe() else panic("no pipe")
    while Net.write_some(full, "x".repeat(4096)) is :sent(count) and count > 0 {}
    Exec.standard_stream.answer_next(:ok(full.id()))

    // Each crash makes two lines. A run of a minute keeps the pause short.
    crashes = log.backlog / 2 + 10
    for _ in 0..crashes { Exec.register_once("camera", exits_after(60, 1)) }
    whiledark = start_at(tonight("19:00:00"))
    wait_until("05:30:41")
    expect seconds_between_starts() == List.filled(crashes, 60 + 5) and Exec.signals.is_empty()
    wait_until("05:30:42")
    expect Exec.signals == [:term] and whiledark.stderr() == ""
    stop(whiledark)
  })
}

test "whatever fails, earlier coverage is kept, none is invented, and the report is saved" {
  set_time_limit(120s)
  with_camera(`, "shortest_run_seconds": 1, "closing_seconds": 2`, () => {
    first = start_at(tonight("05:31:20"))
    wait_until("05:31:30")
    stop(first)
    expect covered_seconds() == 10

    move_clock(tonight("05:31:36") - now())

    // A clock that jumps really does change how much room the second run has. Tests above try that.
    simulate(except: [:clock_jump], () => {
      second = start_command("run cam -- camera")
      wait(8s)
      second.signal(:term)
      expect second.wait_for_exit(20m) is some(code) and code != 101
    })

    last = start_at(tonight("09:00:00"))
    wait(2s)
    stop(last)
    expect read_file("cam/nights/2027-03-01.txt") == run_command("report cam").stdout

    // A second capture is due to stop after 4 seconds, but runs on until dawn if whiledark is
    // paused.
    expect 10 <= covered_seconds() <= if Exec.calls.size > 1 { 16 } else { 10 }
  })
}
