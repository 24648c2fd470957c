// The wait for one run's next sign of life. It goes by the steady clock, so setting the time or a
// sleep of the machine changes nothing.
import ./schedule { Silence }
import ./signs { Signs }
import ./span { Span }

// A watched run has five steps a second. One that comes later than this was held up, and that time
// doesn't count toward a silence.
const held_up_after = 1s

// How long the watch gets to notice a sign. After that, its disk is taken to have hung.
const time_to_notice = 2s

// Seconds in which the command was running, and which were over at `ended_at`.
pub data Stretch { span: Span, ended_at: MonotonicTime }

pub type Vigil {
  limit: Duration,
  pub readonly launched_at: MonotonicTime,
  pub readonly alive_at: MonotonicTime,  // its last sign, or its launch if it has shown none
  silent_at: MonotonicTime,
  pub readonly waiting: List<Stretch> = [],  // what no sign has followed yet, oldest first
}
  claim @limit >= 5s

pub fn Vigil.new(silence: Silence, now: MonotonicTime) -> Vigil {
  claim result.limit.seconds() == silence and result.silent_at == now + result.limit

  limit = Duration.from_seconds(silence)
  Vigil { limit, launched_at: now, alive_at: now, silent_at: now + limit }
}

// Takes in what the watch has seen by `now`. `before` is the time of the step before this one.
pub fn Vigil.update(edit self, seen: Signs, before: MonotonicTime, now: MonotonicTime) {
  // The harm: a command that has just written, or just been launched, is found silent.
  claim if now < seen.quiet_from + @limit or now < old @silent_at { not @is_silent(seen, now) }

  // Nothing but a sign, a doubt or a hold-up puts off the silence.
  claim if now - before <= 1s and now >= max(old @silent_at, seen.quiet_from + @limit) + 2s {
    @is_silent(seen, now)
  }

  @alive_at = max(@alive_at, seen.alive_at)
  @silent_at = max(@silent_at, seen.quiet_from + @limit)

  // Whatever held whiledark up may have held up the camera too.
  if was_held_up(before, now) { @silent_at = min(@silent_at + (now - before), now + @limit) }
}

pub fn was_held_up(before: MonotonicTime, now: MonotonicTime) -> Bool {
  now - before > held_up_after
}

pub fn Vigil.is_silent(self, seen: Signs, now: MonotonicTime) -> Bool {
  now >= @silent_at and (seen.quiet_until >= @silent_at or now >= @silent_at + time_to_notice)
}

pub fn Vigil.hold(edit self, stretch: Stretch) { @waiting.push(stretch) }

// Removes and returns the stretches that a sign has followed.
pub fn Vigil.take_confirmed(edit self) -> List<Stretch> {
  claim result + @waiting == old @waiting
  claim every stretch in result { stretch.ended_at <= @alive_at }
  claim if @waiting.first() is some(next) { next.ended_at > @alive_at }

  count = @waiting.find_where(stretch => stretch.ended_at > @alive_at) else @waiting.size
  confirmed = copy @waiting[..count]
  @waiting.remove_range(0, count)
  confirmed
}

// How long it ran up to its last sign.
pub fn Vigil.seconds_alive(self) -> Int { (@alive_at - @launched_at).seconds() }
