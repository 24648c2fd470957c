// The two clocks, and what it means when they disagree.
import ./activity { Activity }
import ./span { Second }

// Times of day come from the wall clock, and lengths of time from the steady one. The steady clock
// can't be set, and stands still while the machine sleeps.
pub data Reading { second: Second, steady: MonotonicTime }

// Readings are meant to be at most a second apart, but a busy machine or a launch can hold one up.
// After a longer hold-up than this, none of its time is vouched for.
const longest_hold_up = 30s

pub fn read() -> Reading {
  Reading { second: Clock.now().seconds(), steady: Clock.monotonic() }
}

// Returns why nothing can be vouched for between two readings, or none if time passed as usual.
pub fn lapse(before: Reading, after: Reading) -> Activity? {
  // No step vouches for more than 32 seconds, or for more than two beyond those that really passed.
  claim if result is none {
    after.steady - before.steady <= 30s
      and after.second - before.second <= (after.steady - before.steady).seconds() + 2
  }

  claim result is none | some(:clock_jumped | :stalled)

  elapsed = after.steady - before.steady

  // Rounding to whole seconds can put the wall clock one ahead, and one more is allowed for drift.
  if after.second - before.second > elapsed.seconds() + 2 { return :clock_jumped }
  if elapsed > longest_hold_up { :stalled } else { none }
}
