// Acts on what the watch has seen. A sign of life covers the time before it, and a silence fails
// the run.
part of runner

fn Runner.read_signs(edit self) {
  seen = Latest.get()
  if seen.trouble != @seen.trouble {
    log.line(match seen.trouble {
      some(trouble) => "can't watch for signs of life: {trouble}"
      none => "watching for signs of life again"
    })
  }

  @seen = seen
}

fn Runner.heed_signs(edit self, now: Reading) {
  edit kept = @vigil else return
  kept.update(@seen, @last_step.steady, now.steady)
  for stretch in kept.take_confirmed() { @account_for_each_second(stretch.span, :working) }
}

fn Runner.notice_silence(edit self, now: Reading) {
  // The pause begins now, and goes by how long it ran up to its last sign.
  claim if Vigil.is_silent returned true and old @vigil is some(kept) {
    pause = schedule.next_pause((old @setback)?.pause, (kept.alive_at - kept.launched_at).seconds())
    @setback
      == Setback { ending: :silent, pause, retry_at: now.steady + Duration.from_seconds(pause) }
  }

  kept = @vigil else return
  if not kept.is_silent(@seen, now.steady) { return }

  @note_failure(:silent, kept.seconds_alive(), now)
  @begin_clearing(now)
  @end_vigil_by_failure()
}

// The time since its last sign is recorded as if it had ended then.
fn Runner.end_vigil_by_failure(edit self) {
  kept = @vigil.take() else return
  for stretch in kept.waiting { @account_for_each_second(stretch.span, :not_working) }
}
