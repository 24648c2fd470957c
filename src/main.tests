// These tests run the real main on a simulated machine, whose date is 1 March 2027 at 09:00 UTC.
import server/scenarios { CommandResult, run_command }

const greenwich = `"latitude": 51.48, "longitude": 0, "sun_below_horizon": 12`

fn with_settings(fields: Str, scene: fn()) {
  contents = "\{{fields}}"
  scenarios.run(
    main,
    autostart: false,
    settings: ["TZ=GMT0BST,M3.5.0/1,M10.5.0"],
    files: [("cam/station.json", contents.bytes)],
    scene,
  )
}

with scenarios

test "plan shows tonight, or the nights that are asked for" {
  with_settings(greenwich, () => {
    expect run_command("plan cam").stdout
      == "Night of 2027-03-01: dark from 18:51:59 GMT to 05:31:42 GMT (10h 39m 43s)\n"
    expect run_command("plan cam --night 2027-03-27 --nights 2").stdout == """
      Night of 2027-03-27: dark from 19:38:15 GMT to 05:31:31 BST (8h 53m 16s)
      Night of 2027-03-28: dark from 20:40:08 BST to 05:29:02 BST (8h 48m 54s)

      """
  })
}

test "plan lists the blackouts that fall in the window, in order" {
  blackouts = """
    "blackouts": [
      \{"from": "05:00", "to": "07:00"},
      \{"from": "12:00", "to": "13:00", "reason": "lunch"},
      \{"from": "2027-03-01 21:00", "to": "2027-03-01 22:30", "reason": "floodlights"}]
    """
  with_settings("{greenwich}, {blackouts}", () => {
    expect run_command("plan cam").stdout == """
      Night of 2027-03-01: dark from 18:51:59 GMT to 05:31:42 GMT (10h 39m 43s)
        21:00:00 GMT to 22:30:00 GMT  blackout (floodlights)
        05:00:00 GMT to 05:31:42 GMT  blackout

      """
  })
}

test "plan says when a date has no darkness" {
  with_settings(`"latitude": 60, "longitude": 0, "sun_below_horizon": 12`, () => {
    expect run_command("plan cam --night 2027-06-21")
      == CommandResult { stdout: "Night of 2027-06-21: no darkness\n" }
  })
}

test "plan reaches both ends of the calendar, and no further" {
  with_settings(greenwich, () => {
    expect run_command("plan cam --night 0000-01-01").exit_code == 0
    expect run_command("plan cam --night 9999-12-31").exit_code == 0
    expect run_command("plan cam --night 9999-12-31 --nights 2").exit_code == 2
    expect run_command("plan cam --nights 9223372036854775807").exit_code == 2
  })
}

fn expect_refused(fields: Str, message: Str) {
  with_settings(fields, () => {
    result = run_command("plan cam")
    expect result.exit_code == 2 and result.stderr.contains(message)
  })
}

test "bad settings are refused, with what's wrong" {
  (fields, message) = each(
    (`"latitude": 91, "longitude": 0, "sun_below_horizon": 12`, "must be -90 to 90"),
    (`"latitude": 0, "longitude": 285, "sun_below_horizon": 12`, "must be -180 to 180"),
    (`"latitude": 0, "longitude": 0, "sun_below_horizon": -12`, "must be 0 to 90"),
    (`"latitude": 0, "longitude": 0`, "sun_below_horizon"),
  )
  expect_refused(fields, message)
}

test "a misspelled setting, time zone or blackout is refused" {
  (field, message) = each(
    (`"blackouts": [{"from": "9pm", "to": "10pm"}]`, "needs two times"),
    (`"timezone": "UTC"`, "timezone"),
    (`"time_zone": "Mars/Olympus"`, "no time zone named"),
  )
  expect_refused("{greenwich}, {field}", message)
}
