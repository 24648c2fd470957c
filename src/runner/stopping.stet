// Notices that the command has ended, asks it to stop, and kills what doesn't stop in time.
part of runner

fn Runner.notice_ending(edit self, now: Reading) {
  // Any ending that wasn't asked for, even with code 0, only delays the next start by a pause.
  claim if old @phase is :capturing(_, since) and Capture.ending returned some(_) {
    pause = schedule.next_pause((old @setback)?.pause, (now.steady - since).seconds())
    @phase is :idle | :clearing(_, _)
      and @setback is some(setback)
      and setback.pause == pause
      and setback.retry_at == now.steady + Duration.from_seconds(pause)
  }

  @notice_crash_while_closing()
  match @phase {
    // Until the command itself has ended, asking whether it's gone could use up its exit status.
    :idle | :closing(_, _, :planned(_) | :for_exit) => {}
    :capturing(running, since) => if running.ending() is some(ending) {
      @note_failure(ending, (now.steady - since).seconds(), now)
      @begin_clearing(now)

      // A sign since the last look is the command's own, unless something that it left can have
      // made it.
      if @phase is :idle and not vigil.was_held_up(@last_step.steady, now.steady) {
        @heed_signs(now)
      }

      @end_vigil_by_failure()
    } else {
      @heed_signs(now)
      @notice_silence(now)
    }
    :closing(running, _, :finishing) | :clearing(running, _) => if running.is_gone() {
      log.line("capture has stopped")
      @phase = :idle
    }
    :withdrawing => if @launcher.orphans.are_gone() { @phase = :idle }
  }
}

// Logs the failure, and begins the pause before a restart.
fn Runner.note_failure(edit self, ending: Ending, ran_for: Int, now: Reading) {
  log.line(ending.describe())
  pause = schedule.next_pause(@setback?.pause, ran_for)
  @setback = Setback { ending, pause, retry_at: now.steady + Duration.from_seconds(pause) }
}

fn Runner.last_failure_was_silence(self) -> Bool { @setback?.ending is some(:silent) }

fn Runner.begin_clearing(edit self, now: Reading) {
  :capturing(left, _) = replace(edit @phase, :idle) else panic("only a capture is cleared")
  if left.is_gone() { return }

  log.line(
    if @last_failure_was_silence() {
      "stopping the silent command"
    } else {
      "stopping what the command left running"
    }
  )
  left.ask_to_close()
  @phase = :clearing(left, now.steady + Duration.from_seconds(@station.timing.closing))
}

fn Runner.kill_while_clearing(edit self) {
  :clearing(left, _) = @phase else panic("only what's being cleared is killed")
  if not left.kill() { return }

  what = if @last_failure_was_silence() { "the silent command" } else { "what the command left" }
  log.line("{what} didn't close in time, so it was killed")
  @phase = :idle
}

fn Runner.is_stop_due(self) -> Bool {
  @exit_signal is not none or schedule.must_stop(@plan, @station.timing, @last_step.second)
}

// The command gets all of its closing time even if this comes late, as after the machine has slept
// past dawn, since cutting it short could lose the night's files.
fn Runner.begin_closing(edit self, now: Reading) {
  claim @phase is :closing(_, _, _) and @vigil is none

  :capturing(running, _) = replace(edit @phase, :idle) else panic("only a capture is closed")
  running.ask_to_close()
  closing = @station.timing.closing
  stop: Stop = if schedule.must_stop(@plan, @station.timing, now.second) {
    :planned(Span { from: now.second, to: now.second + closing })
  } else {
    :for_exit
  }

  @phase = :closing(running, now.steady + Duration.from_seconds(closing), stop)
  @setback = none

  // A run that wasn't found silent is covered up to its stop.
  kept = @vigil.take() else return
  for stretch in kept.waiting { @account_for_each_second(stretch.span, :working) }
}

fn Runner.notice_crash_while_closing(edit self) {
  :closing(running, _, stop) = edit @phase else return
  if stop is :finishing { return }
  ending = running.ending() else return
  begun_as = replace(edit stop, :finishing)

  signal = ending.crash_signal() else return
  crash = Activity.crashed_while_closing(signal)
  log.line(crash.describe())
  if begun_as is :planned(span) { @recorder.add_across_noon(@station, @plan, span, crash) }
}

fn Runner.kill_while_closing(edit self, now: Reading) {
  claim @phase is :idle | :closing(_, _, :finishing) and identical(@vigil, old @vigil)

  :closing(running, _, stop) = edit @phase else panic("only what's closing is killed")
  stop = :finishing
  if not running.kill() { return }

  log.line("the command didn't close in time, so it was killed")
  span = Span { from: now.second - @station.timing.closing, to: now.second }
  @recorder.add_tonight(@station, @plan, span, :killed_while_closing)
  @phase = :idle
}
