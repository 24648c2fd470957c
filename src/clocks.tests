fn lapse_after(wall_seconds: Second, elapsed: Duration) -> Activity? {
  steady = Clock.monotonic()
  lapse(Reading { second: 0, steady }, Reading { second: wall_seconds, steady: steady + elapsed })
}

test "rounding, a short hold-up or a clock that's set back is no lapse" {
  expect lapse_after(1, 1ms) is none
  expect lapse_after(2, 1001ms) is none
  expect lapse_after(30, 30s) is none
  expect lapse_after(-3600, 1s) is none
}

test "a jump is told apart from a stall" {
  expect lapse_after(4, 1s) == :clock_jumped
  expect lapse_after(31, 31s) == :stalled
}
