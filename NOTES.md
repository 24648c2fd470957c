# Notes

## Open questions
- **Is a blackout part of the window?** The spec subtracts blackouts, and also wants every missed
  minute explained. Here the window is all of dusk to dawn, and a blackout is one cause of a gap.
  The report also gives the coverage of the time outside blackouts.
- **Does "enough night remains" apply to a night's first start too?** Here it does, so that
  restarting whiledark can't get round it. What remains is counted up to the next blackout, since
  capture has to stop there.
- **What does a blackout mean when the clocks change?** Here it holds whenever the local clock shows
  a time inside it. So it holds twice in a repeated hour, and not at all in a skipped one.

## Rules that must always hold
1. Capture never starts during a blackout, in daylight, or on a date with no darkness.
2. Capture is started whenever enough night remains, and only then.
3. Capture is asked to stop early enough to close its files before dawn or a blackout.
4. A night keeps one name across midnight, restarts and daylight saving changes.
5. Covered seconds and explained gaps add up to the whole window.
6. A second is never reported as covered unless the command was seen to be running.
7. A station never has two captures running at once.
