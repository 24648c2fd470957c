// Launches that have to wait.
import server/scenarios { HostProcess, main_host, move_clock, set_disk_fault, start_command, wait }
import ../activity { Activity }
import ./camera { allow_leftovers, is_camera_loose, let_camera_loose, sent }
import ./machine {
  covered_seconds, floodlights, gaps, now, short_blackout, start_at, stop, stop_and_move_on,
  tonight, tonights_journal, wait_until, with_camera, with_watch,
}

with scenarios

// Starts whiledark at 22:00:00 for `scene`. Its first launch waits, as it would for a leased file.
fn with_slow_launch(delay: Duration, scene: fn(HostProcess)) {
  move_clock(tonight("22:00:00") - now())
  simulate(
    replay: "slow(Exec.spawn, 1, {delay.ms()}ms)",
    () => scene(start_command("run cam -- camera")),
  )
}

test "the time that a launch waits is a gap, unless it's under a second" {
  (delay, covered) = each((900ms, 40), (1100ms, 39), (20_300ms, 20))
  with_camera("", () => with_slow_launch(delay, whiledark => {
    wait_until("22:00:40")
    stop_and_move_on(whiledark)
    expect covered_seconds() == covered
    expect gaps().has("22:00:00 22:00:{(40 - covered).zero_pad(2)} {Activity.starting.describe()}")
      == (covered < 40)
  }))
}

test "a launch that's still waiting at its planned stop is given up" {
  with_camera(short_blackout, () => with_slow_launch(28s, whiledark => {
    wait_until("22:00:29")
    expect Exec.calls.is_empty() and whiledark.stderr().contains("given up")
    wait_until("22:00:40")
    stop_and_move_on(whiledark)
    expect gaps()[1..] == [
      "22:00:00 22:00:17 {Activity.starting.describe()}",
      "22:00:17 22:00:20 time kept for closing files",
      "22:00:20 22:00:30 blackout",
      "22:00:40 05:31:42 whiledark was stopped by SIGTERM",
    ]
  }))
}

test "a launch that's waiting is given up if the clock is set into a blackout" {
  with_camera(floodlights, () => with_slow_launch(20s, whiledark => {
    wait_until("22:00:05")
    move_clock(1h)
    wait_until("23:01:59")
    expect Exec.calls.is_empty()
    wait_until("23:02:10")
    stop_and_move_on(whiledark)
    expect covered_seconds() == 10
  }))
}

test "a signal gives up a launch that waits, but lets a quick one finish and close its files" {
  (delay, starts) = each((800ms, 1), (20s, 0))
  with_camera("", () => with_slow_launch(delay, whiledark => {
    wait(300ms)
    whiledark.signal(:term)
    expect whiledark.wait_for_exit(3s) == 143
    expect Exec.calls.size == starts and sent(:term) == starts
  }))
}

test "a wait that outlasts one try is still one gap, and no failure" {
  with_camera("", () => with_slow_launch(40s, whiledark => {
    wait_until("22:01:00")
    stop_and_move_on(whiledark)
    expect gaps()[1] == "22:00:00 22:00:32 {Activity.starting.describe()}" and gaps().size == 3
  }))
}

test "nothing is launched until what's left of a launch that was given up is gone" {
  with_camera("", () => with_slow_launch(40s, _ => {
    wait_until("22:00:29")
    for _ in 0..20 { Exec.adopted.answer_next(:failed(:busy)) }
    let_camera_loose(ignores_signals: true)
    wait_until("22:00:35")
    expect Exec.calls.is_empty()
    wait_until("22:01:00")
    expect Exec.calls.size == 1 and not is_camera_loose()
  }))
}

test "a command that's only known to have started in a blackout is stopped at once" {
  with_camera(short_blackout, () => {
    allow_leftovers(0)
    set_disk_fault(:stalled("/proc"))
    whiledark = start_at(tonight("22:00:00"))
    wait_until("22:00:25")
    set_disk_fault(:ok)
    while not whiledark.stderr().contains("capturing until") { wait(10ms) }
    wait(50ms)
    expect Exec.signals == [:term]
    stop(whiledark)
    expect covered_seconds() == 0
  })
}

test "silence is counted from when the command really starts" {
  with_watch("", () => with_slow_launch(15_100ms, _ => {
    wait_until("22:00:34")
    expect Exec.signals.is_empty()
    wait_until("22:00:36")
    expect Exec.signals == [:term]
  }))
}

type Delay = Int where 0 <= it <= 45_000  // in milliseconds

test "whatever is held up, no second is covered before the start or in a blackout" (
  launch: Delay,
  pause_at: Delay,
  pause: Delay,
  is_watched: Bool,
) {
  watch = if is_watched { `, "watch": "."` } else { "" }
  with_camera(
    short_blackout + watch,
    () => with_slow_launch(Duration.from_ms(launch), whiledark => {
      var not_started_at = now()
      while now() < tonight("22:01:40") {
        if Exec.calls.is_empty() { not_started_at = now() }
        if (now() - tonight("22:00:00")).ms() / 500 == pause_at / 500 {
          main_host().pause(Duration.from_ms(pause))
        }

        wait(500ms)
      }

      stop(whiledark)
      captured = tonights_journal().entries
        .filter(entry => entry.activity is :capturing)
        .map(entry => entry.span)
      expect captured.any(span => span.has(tonight("22:01:38").seconds()))

      // A launch that takes under a second counts from when it began.
      earliest = if launch < 1000 { tonight("22:00:00") } else { not_started_at }
      for span in captured {
        expect span.from >= earliest.seconds()
        expect span.clipped(tonight("22:00:20").seconds(), tonight("22:00:30").seconds()) is none
      }
    }),
  )
}
