// What `plan` shows.
import server/scenarios { CommandResult, run_command, set_disk_fault, start_command, write_file }
import ../main { with_settings }
import ./machine { dew, greenwich, install_zone }

with scenarios

test "plan shows tonight, or the nights that are asked for" {
  with_settings(greenwich, () => {
    expect run_command("plan cam").stdout
      == "Night of 2027-03-01: dark from 18:51:59 GMT to 05:31:42 GMT (10h 39m 43s)\n"
    expect run_command("plan cam --night 2027-03-27 --nights 2").stdout == """
      Night of 2027-03-27: dark from 19:38:15 GMT to 05:31:31 BST (8h 53m 16s)
      Night of 2027-03-28: dark from 20:40:08 BST to 05:29:02 BST (8h 48m 54s)

      """
  })
}

test "plan lists the blackouts that fall in the window, in order" {
  blackouts = """
    "blackouts": [
      \{"from": "05:00", "to": "07:00"},
      \{"from": "12:00", "to": "13:00", "reason": "lunch"},
      \{"from": "2027-03-01 21:00", "to": "2027-03-01 22:30", "reason": "floodlights"}]
    """
  with_settings("{greenwich}, {blackouts}", () => {
    expect run_command("plan cam").stdout == """
      Night of 2027-03-01: dark from 18:51:59 GMT to 05:31:42 GMT (10h 39m 43s)
        21:00:00 GMT to 22:30:00 GMT  blackout (floodlights)
        05:00:00 GMT to 05:31:42 GMT  blackout

      """
  })
}

test "plan shows both passes of a blackout in the repeated hour, in a polar night" {
  fields = """
    "latitude": 90, "longitude": 0, "sun_below_horizon": 6, "time_zone": "Europe/London",
    "blackouts": [\{"from": "01:10", "to": "01:20", "reason": "bakery"}]
    """
  with_settings(fields, () => {
    install_zone("Europe/London")
    plans = """
      Night of 2026-10-24: dark from 13:00:00 BST to 12:00:00 GMT (24h 00m 00s)
        01:10:00 BST to 01:20:00 BST  blackout (bakery)
        01:10:00 GMT to 01:20:00 GMT  blackout (bakery)
      Night of 2026-10-25: dark from 12:00:00 GMT to 12:00:00 GMT (24h 00m 00s)
        01:10:00 GMT to 01:20:00 GMT  blackout (bakery)

      """
    expect run_command("plan cam --night 2026-10-24 --nights 2") == CommandResult { stdout: plans }
  })
}

test "plan and report say when a date has no darkness" {
  action = each("plan", "report")
  with_settings(`"latitude": 60, "longitude": 0, "sun_below_horizon": 12`, () => {
    expect run_command("{action} cam --night 2027-06-21")
      == CommandResult { stdout: "Night of 2027-06-21: no darkness\n" }
  })
}

test "plan reaches both ends of the calendar, and no further" {
  with_settings(greenwich, () => {
    expect run_command("plan cam --night 0000-01-01").exit_code == 0
    expect run_command("plan cam --night 9999-12-31").exit_code == 0
    expect run_command("plan cam --night 9999-12-31 --nights 2").exit_code == 2
    expect run_command("plan cam --nights 9223372036854775807").exit_code == 2
  })
}

test "a reader that goes away ends the output quietly" {
  with_settings(greenwich, () => {
    process = start_command("plan cam --nights 9")
    process.close_output()
    expect process.wait_for_exit(1m) == 141 and process.stderr() == ""
  })
}

test "plan doesn't show spoiled time" {
  with_settings("{greenwich}, \"time_zone\": \"UTC\"{dew}", () => {
    expect run_command("plan cam --night 2026-11-10") == CommandResult {
      stdout: "Night of 2026-11-10: dark from 17:34:29 UTC to 05:54:10 UTC (12h 19m 41s)\n",
    }
  })
}

test "plan and report never look at the watched folder" {
  silence = each(5, 86400)
  fields = "\"time_zone\": \"UTC\", \"watch\": \"frames\", \"silence_seconds\": {silence}"
  with_settings("{greenwich}, {fields}", () => {
    write_file("cam/frames/old.fits", "x")
    set_disk_fault(:stalled("cam/frames"), optional: true)
    expect run_command("plan cam --night 2026-11-10") == CommandResult {
      stdout: "Night of 2026-11-10: dark from 17:34:29 UTC to 05:54:10 UTC (12h 19m 41s)\n",
    }

    expect run_command("report cam").exit_code == 0
  })
}
