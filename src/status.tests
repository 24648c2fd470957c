import ./helpers { stat_line }

test "a zombie's status says how it ended, whatever its name is" {
  name = each("camera", "a) S (b", ")")
  (code, ending) = each(
    (0, Ending.exited(0)),
    (3 * 256, :exited(3)),
    (255 * 256, :exited(255)),
    (9, :killed(9)),
    (128 + 11, :killed(11)),  // It dumped its core.
  )
  expect parse(stat_line(name, "Z", 1, code)) == some(:ended(ending))
}

test "a process is running if it's paused or stuck, or if only its first thread has ended" {
  (state, threads) = each(("R", 1), ("S", 4), ("D", 1), ("T", 1), ("Z", 2))
  expect parse(stat_line("a) Z (b", state, threads, 0)) == some(:running)
}

test "a line that's cut short says nothing" {
  expect parse(each("", "7 (camera", "7 (camera) Z 1 7 7")) is none
}
