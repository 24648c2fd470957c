// When `run` writes journals and saves reports, and which settings those go by.
import server/scenarios {
  main_host, move_clock, power_loss, read_file, run_command, set_disk_fault, wait, write_file,
}
import ./camera { exits_after, stubborn_camera }
import ./machine { gaps, greenwich, start_at, stop, tonight, wait_until, with_camera }

with scenarios

test "the report is saved within a minute of dawn" {
  with_camera("", () => {
    _ = start_at(tonight("05:24:00"))
    wait_until("05:31:41")
    expect read_file("cam/nights/2027-03-01.txt") is none
    wait_until("05:32:42")
    expect read_file("cam/nights/2027-03-01.txt") == """
      Night of 2027-03-01: dark from 18:51:59 GMT to 05:31:42 GMT (10h 39m 43s)
      Covered: 6m 42s (1.0% of the window)
      Missed: 10h 33m 01s in 2 gaps
        10h 32m 01s  whiledark wasn't running
             1m 00s  time kept for closing files

      Gaps:
        18:51:59 GMT to 05:24:00 GMT  10h 32m 01s  whiledark wasn't running
        05:30:42 GMT to 05:31:42 GMT       1m 00s  time kept for closing files

      """
  })
}

test "nothing is written in daylight, but a new night's plan is written at once" {
  with_camera("", () => {
    _ = start_at(tonight("12:00:00") - 10s)
    wait(12s)
    planned = read_file("cam/nights/2027-03-01.jsonl")
    expect planned is some(text) and text.starts_with(`{"plan":`)
    wait(5m)
    expect read_file("cam/nights/2027-03-01.jsonl") == planned
  })
}

test "settings that are changed after dawn don't alter the night" {
  with_camera("", () => {
    first = start_at(tonight("05:24:00"))
    wait_until("05:33:00")
    stop(first)
    before = run_command("report cam")
    write_file("cam/station.json", `{"latitude": 51.48, "longitude": 0, "sun_below_horizon": 80}`)
    second = start_at(tonight("09:00:00"))
    wait(2m)
    stop(second)
    expect run_command("report cam") == before
  })
}

test "after days without power, each missed night gets its report" {
  with_camera("", () => {
    _ = start_at(tonight("22:00:00"))
    wait_until("22:01:30")
    power_loss()
    _ = start_at(tonight("22:00:00") + 48h)
    wait(5s)
    expect read_file("cam/nights/2027-03-01.txt") is some(first)
      and first.contains("Covered: 1m 00s")
    expect read_file("cam/nights/2027-03-02.txt") is some(second)
      and second.contains("wasn't running")
    expect read_file("cam/nights/2027-02-28.txt") is none
    expect read_file("cam/nights/2027-03-03.txt") is none
  })
}

test "run keeps the saved report of a night whose journal has been packed away" {
  behind = each(0s, 24h * 365 * 57)  // A board with no battery starts in 1970.
  with_camera("", () => {
    for name in ["2027-02-28.jsonl", "2027-03-01.jsonl.gz"] { write_file("cam/nights/{name}", "") }
    write_file("cam/nights/2027-03-01.txt", "Covered: all of it\n")
    whiledark = start_at(tonight("09:00:00") - behind)
    wait(5s)
    move_clock(behind)
    wait(2m)
    stop(whiledark)
    expect read_file("cam/nights/2027-03-01.txt") == "Covered: all of it\n"
    expect not whiledark.stderr().contains("report for 2027-03-01")
  })
}

const never_dark = `{"latitude": 51.48, "longitude": 0, "sun_below_horizon": 81}`

test "a report that was saved too soon is put right after days without power" {
  with_camera("", () => {
    write_file("cam/nights/2027-02-28.jsonl", "")
    write_file("cam/station.json", never_dark)
    mistaken = start_at(tonight("00:30:00"))
    wait(5s)
    stop(mistaken)
    write_file("cam/station.json", "\{{greenwich}}")
    _ = start_at(tonight("00:40:00"))
    wait_until("00:42:30")
    power_loss()
    _ = start_at(tonight("09:00:00") + 24h)
    wait(5s)
    expect read_file("cam/nights/2027-03-01.txt") is some(text) and text.contains("Covered: 2m 00s")
  })
}

test "a saved report is brought up to date if the clock is set back into its night" {
  with_camera("", () => {
    _ = start_at(tonight("05:24:00"))
    wait_until("05:33:00")
    move_clock(-10m)
    wait_until("05:33:00")
    expect read_file("cam/nights/2027-03-01.txt") is some(text) and text.contains("Covered: 7m 41s")
  })
}

test "a saved report is brought up to date if the command is only killed afterward" {
  with_camera("", () => {
    Exec.register("camera", stubborn_camera)
    _ = start_at(tonight("05:24:00"))
    wait_until("05:25:30")
    move_clock(5m + 50s)  // This leaves less than the closing time before dawn.
    wait_until("05:32:00")
    expect read_file("cam/nights/2027-03-01.txt") is some(first) and not first.contains("killed")
    wait_until("05:33:00")
    expect read_file("cam/nights/2027-03-01.txt") is some(second) and second.contains("killed")
  })
}

// The setting that spoils the time from 05:25 on the night of 1 March.
fn spoiled_by(reason: Str) -> Text {
  """
    , "spoiled": [\{"from": "2027-03-02 05:25", "to": "2027-03-02 06:00", "reason": "{reason}"}]
    """
}

test "report goes by the spoiled periods as they are now, and run by those at its start" {
  (saved, recorded) = ("cam/nights/2027-03-01.txt", "cam/nights/2027-03-01.jsonl")
  with_camera(spoiled_by("dew"), () => {
    whiledark = start_at(tonight("05:24:00"))
    wait_until("05:27:00")
    write_file("cam/station.json", "\{{greenwich}{spoiled_by("cloud")}}")
    wait_until("05:33:00")
    (at_dawn, journal_at_dawn) = (read_file(saved), read_file(recorded))
    expect gaps()[1] == "05:25:00 05:30:42 spoiled (cloud)"
    expect at_dawn == run_command("report cam").stdout.replace("cloud", "dew")

    write_file("cam/station.json", "\{{greenwich}}")
    wait(2m)
    expect gaps() == [
      "18:51:59 05:24:00 whiledark wasn't running",
      "05:30:42 05:31:42 time kept for closing files",
    ]
    stop(whiledark)
    expect read_file(saved) == at_dawn

    _ = start_at(tonight("09:00:00"))
    wait(5s)
    expect read_file(saved) == run_command("report cam").stdout
    expect read_file(recorded) == journal_at_dawn
  })
}

// Runs the night's last ten minutes, with a crash at 05:25:10.
fn journal_with(more_settings: Str) -> Text {
  var written = ""
  with_camera(more_settings, () => {
    Exec.register_once("camera", exits_after(208, 1))
    _ = start_at(tonight("05:21:42"))
    wait_until("05:33:00")
    written = read_file("cam/nights/2027-03-01.jsonl") else panic("no journal")
  })

  written
}

test "time that's marked as spoiled beforehand leaves the very same journal" {
  expect journal_with(spoiled_by("dew")) == journal_with("")
}

// A folder that takes a file's name makes that one file fail, while the rest of the disk works.
fn block(name: Str) { write_file("cam/nights/{name}/in the way", "") }

fn unblock(name: Str) {
  _ = main_host().edit_disk(disk => {
    disk.files.swap_remove("cam/nights/{name}/in the way")
    disk.folders.swap_remove("cam/nights/{name}")
  })
}

test "a report waits for a full disk, and is then complete" {
  with_camera("", () => {
    _ = start_at(tonight("05:24:00"))
    wait(5s)
    set_disk_fault(:full)
    wait_until("05:35:00")
    set_disk_fault(:ok)
    wait_until("05:36:00")
    expect read_file("cam/nights/2027-03-01.txt") is some(text) and text.contains("Covered: 6m 42s")
  })
}

test "a journal that can't be written doesn't hold up later nights" {
  with_camera("", () => {
    write_file("cam/nights/2027-02-28.jsonl/in the way", "")
    whiledark = start_at(tonight("05:24:00") - 24h)
    wait(10500ms)
    move_clock(24h)
    wait_until("05:36:00")
    expect read_file("cam/nights/2027-03-01.txt") is some(text) and text.contains("Covered: 6m")
    expect whiledark.stderr().count("saved the report") == 1
  })
}

test "a report that can't be saved is tried again a minute later" {
  with_camera("", () => {
    block("2027-03-01.txt")
    whiledark = start_at(tonight("05:24:00"))
    wait_until("05:33:00")
    expect whiledark.stderr().contains("couldn't save the report for 2027-03-01")
    unblock("2027-03-01.txt")
    wait_until("05:34:00")
    expect read_file("cam/nights/2027-03-01.txt") is some(text) and text.contains("Covered: 6m 42s")
  })
}

test "a journal that can't be read is an error, and not a night that was missed" {
  with_camera("", () => {
    block("2027-02-28.jsonl")
    result = run_command("report cam")
    expect result.exit_code == 1 and result.stdout == ""
  })
}
