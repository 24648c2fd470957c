// Which settings, commands and watched folders are refused, and when a station is in use.
import exec { Script }
import file_details
import sim
import server/scenarios {
  main_host, move_clock, run_command, set_disk_fault, start_command, wait, write_file,
}
import ../main { with_settings }
import ./machine { greenwich, now, start_at, tonight, with_camera, with_watch }

with scenarios

fn expect_refused(fields: Str, message: Str) {
  with_settings(fields, () => {
    result = run_command("plan cam")
    expect result.exit_code == 2 and result.stdout == "" and result.stderr.contains(message)
  })
}

test "bad settings are refused, with what's wrong" {
  (fields, message) = each(
    (`"latitude": 91, "longitude": 0, "sun_below_horizon": 12`, "must be -90 to 90"),
    (`"latitude": 0, "longitude": 285, "sun_below_horizon": 12`, "must be -180 to 180"),
    (`"latitude": 0, "longitude": 0, "sun_below_horizon": -12`, "must be 0 to 90"),
    (`"latitude": 0, "longitude": 0`, "sun_below_horizon"),
  )
  expect_refused(fields, message)
}

test "a misspelled setting, time zone or blackout is refused" {
  (field, message) = each(
    (`"blackouts": [{"from": "9pm", "to": "10pm"}]`, "blackout from 9pm to 10pm needs two times"),
    (`"timezone": "UTC"`, "timezone"),
    (`"closing_seconds": 0`, "must be 1 to 86400"),
    (`"shortest_run_seconds": 86401`, "must be 1 to 86400"),
    (`"stop_signal": "SIGKILL"`, "stop_signal"),
    (`"time_zone": "Mars/Olympus"`, "no time zone named"),
  )
  expect_refused("{greenwich}, {field}", message)
}

test "a watch needs a folder, and a silence of 5 seconds to a day" {
  (fields, message) = each(
    (`"watch": "frames", "silence_seconds": 4`, "silence_seconds"),
    (`"watch": "frames", "silence_seconds": 86401`, "must be 5 to 86400"),
    (`"silence_seconds": 120`, "watch"),
    (`"watch": ""`, "watch"),
    (`"watch": "a\u0000b"`, "watch"),
  )
  expect_refused("{greenwich}, {fields}", message)
}

test "a spoiled period needs dates, and has to end after it begins" {
  (period, message) = each(
    (`{"from": "23:30", "to": "01:00"}`, "needs two times with dates"),
    (`{"from": "2026-11-10 23:30", "to": "01:00"}`, "needs two times with dates"),
    (`{"from": "2026-11-10", "to": "2026-11-11"}`, "needs two times with dates"),
    (`{"from": "2026-11-11 01:00", "to": "2026-11-11 01:00"}`, "has to end after it begins"),
    (`{"from": "2026-11-10 23:30", "to": "2026-11-10 01:00"}`, "has to end after it begins"),
    (`{"reason": "dew"}`, "needs both from and to"),
    (`{"from": "2026-11-10 23:30"}`, "needs both from and to"),
  )
  with_settings("{greenwich}, \"spoiled\": [{period}]", () => {
    result = run_command("report cam --night 2026-11-10")
    expect result.exit_code == 2 and result.stdout == ""
    expect result.stderr.contains("spoiled") and result.stderr.contains(message)
    expect run_command("plan cam") == result and run_command("run cam -- camera") == result
  })
}

test "a command that doesn't exist is refused at once" {
  command = each("cmaera", "./no-such-camera")
  with_camera("", () => {
    Exec.only_scripts = true
    result = run_command("run cam -- {command}")
    expect result.exit_code == 2 and result.stdout == ""
    expect result.stderr.contains("can't run the command")
  })
}

test "a script with no #! line is accepted if Linux has been told how to start its kind" {
  (entry, is_accepted) = each(
    ("enabled\ninterpreter /bin/lua\nflags: \nextension .lua\n", true),
    ("enabled\ninterpreter /bin/lua\nflags: \noffset 2\nmagic 6c7561\n", true),
    ("enabled\ninterpreter /bin/lua\nflags: \noffset 2\nmagic 4c5541\nmask dfdfdf\n", true),
    ("enabled\ninterpreter /bin/lua\nflags: \noffset 2\nmagic 4c5541\n", false),
    ("enabled\ninterpreter /bin/java\nflags: \nextension .jar\n", false),
    ("disabled\ninterpreter /bin/lua\nflags: \nextension .lua\n", false),
  )
  with_camera("", () => {
    Exec.register("./camera.lua", Script {})
    write_file("camera.lua", "--lua\n")
    main_host().run_function(() => file_details.chmod("camera.lua", 0o755) catch e { panic("{e}") })
    write_file("/proc/sys/fs/binfmt_misc/status", "enabled\n")
    write_file("/proc/sys/fs/binfmt_misc/format", entry)
    whiledark = start_command("run cam -- ./camera.lua")
    expect whiledark.wait_for_exit(1s) == if is_accepted { none } else { 2 }
  })
}

test "run is refused if it can't read what it's to watch as a folder" {
  name = each("frames", "latest.jpg", "private", "/media/usb")
  with_camera(", \"watch\": \"{name}\"", () => {
    for path in ["frames/old.fits", "cam/latest.jpg", "cam/private/old.fits"] {
      write_file(path, "x")
    }

    main_host().edit_disk(disk => disk.denied.push("cam/private"))
    result = run_command("run cam -- camera")
    expect result.exit_code == 2 and result.stderr.contains(name) and Exec.calls.is_empty()
  })
}

test "the watched folder is absolute, or relative to the station's" {
  (name, folder) = each(("frames", "cam/frames"), ("../usb", "usb"), ("/media/usb", "/media/usb"))
  with_camera(", \"watch\": \"{name}\"", () => {
    write_file("{folder}/old.fits", "x")
    _ = start_at(tonight("22:00:00"))
    wait(1s)
    expect Exec.calls.size == 1
  })
}

test "run is refused after ten seconds if the watched disk hangs from the start" {
  with_watch("", () => {
    set_disk_fault(:stalled("cam/frames"))
    whiledark = start_at(tonight("22:00:00"))
    expect whiledark.wait_for_exit(9s) is none and whiledark.wait_for_exit(2s) == 2
    expect Exec.calls.is_empty() and whiledark.stderr().contains("frames isn't answering")
  })
}

test "run is refused if it can't adopt orphans" {
  with_camera("", () => {
    Exec.adopt_orphans.answer_next(:failed(:unsupported))
    result = run_command("run cam -- camera")
    expect result.exit_code == 1 and result.stderr.contains("can't keep track of")
  })
}

test "of several copies that start together, only one captures" {
  with_camera("", () => {
    move_clock(tonight("22:00:00") - now())
    simulate(only: [], () => {
      sim.set_max_delay(10ms)  // Otherwise a copy can be held back for longer than the wait below.
      copies = List.filled_by(3, _ => start_command("run cam -- camera"))
      wait(3s)
      expect Exec.calls.size == 1 and copies.count(one => one.exit_code() == 1) == 2
    })
  })
}
