// Launches the command when enough night remains, and gives up a launch that waits too long.
part of runner

// A launch that takes less than this is quick: it's never given up, and it counts from when it
// began.
const quick_launch = 1s

fn Runner.launch_if_due(edit self, now: Reading) {
  :start(stop_at) = schedule.decide(@plan, @station.timing, now.second) else return
  if @setback is some(setback) and now.steady < setback.retry_at { return }

  // A launch can wait, as for a leased file, so it's given up as soon as a capture would be
  // stopped.
  (launcher, tonight, timing, signals) = (@launcher, @plan, @station.timing, @signals)
  (launch, signal) = tasks.race(
    () => launcher.launch(tonight, now.second, stop_at),
    () => await_stop(tonight, timing, signals),
  )

  @exit_signal = signal
  later = clocks.read()
  if later.steady - now.steady >= quick_launch { @account_for_slow_launch(later) }

  match take launch {
    :started(started) => {
      @phase = :capturing(started, @last_step.steady)
      @vigil = @station.watch.map(watch => Vigil.new(watch.silence, later.steady))
      log.line("capturing until {wording.clock_time(stop_at, @station.zone)}")
    }
    :failed(ending) => @note_failure(ending, 0, @last_step)
    :given_up => {
      log.line("the command still hadn't started, so its launch was given up")
      orphans.signal(:kill)
      @phase = :withdrawing
      @setback = none
    }
  }
}

// Returns none at the planned stop, or else the signal that tells whiledark to exit.
fn await_stop(tonight: Plan, timing: Timing, signals: sockets.SignalQueue) -> unix.SignalKind? {
  // Giving up kills a command that has just started, so a quick launch is left to finish.
  _ = tasks.sleep(quick_launch)
  loop {
    second = Clock.now().seconds()
    if tasks.is_canceled() or schedule.must_stop(tonight, timing, second) { return none }
    if signals.next(wait: time_to_end_of(second)) is some(signal) { return signal }
  }
}
