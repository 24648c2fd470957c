# Notes

## Rules that must always hold
1. Capture never starts during a blackout, in daylight, or on a date with no darkness. If a launch's wait
   can't be given up, the command is stopped as it starts. `run` never records capture during one of its
   blackouts.
2. Capture is started whenever enough night remains, and only then.
3. Capture is asked to stop early enough to close its files before dawn or a blackout.
4. A night keeps one name across midnight, restarts and daylight saving changes.
5. Covered seconds and explained gaps add up to the whole window.
6. A second is never reported as covered unless the command was seen to be running. None is before the
   command has started, except that a launch that takes under a second counts from when it began. None is
   after the command has itself exited, whatever it has left behind and however busy the machine was.
7. While whiledark runs, a station never has two captures at once.
8. With `watch`, time after a run's last sign of life is never reported as covered, even after a power
   cut, unless a planned stop or a signal to whiledark ended that run before it was found silent.
9. A command that keeps writing in the watched folder is never stopped as silent, even if the clock is
   set, the machine sleeps or whiledark is held up.
10. Marking time as spoiled only changes the reports of the nights that it falls in. It never changes a
    journal, or when the command starts or stops.
11. A saved report is only ever replaced from its night's journal.

## Other rules
These are the rules that neither SPEC.md nor README.md gives.

### Nights and periods
- A night runs from one mean solar noon to the next. In the polar night, capture closes before that
  noon and starts again after it, under the new night's name.
- Dusk and dawn go by the sun's center, with no allowance for refraction or the station's height.
- If the sun comes too high between a night's first darkness and its last, as it can near the poles,
  that's shown as a blackout.
- A blackout or a spoiled period holds whenever the local clock shows a time inside it. So it holds twice in
  a repeated hour, and not at all in a skipped one. Each night gets the part that's in its window.
- Where blackouts overlap, or spoiled periods do, the time gets the reason of the one that begins later in
  the window, or in a tie the one that's listed later. Those that touch and have the same reason make one gap.

### Starts and restarts
- "Enough night" applies to a night's first start too.
- A script with no `#!` line is accepted if Linux has been told how to start its kind (binfmt_misc).
- After a launch that waited, coverage begins with the second in which the command started. One that has
  waited for 30 seconds is given up, which is no failure, and is made again about 2 seconds later if enough
  night remains.
- The pause before a restart starts at 5 seconds, and doubles with each failure up to 5 minutes. It starts
  over after a run of a minute, a planned stop or a launch that's given up, and on each new night. A run
  counts up to the command's own exit, or after a silence, up to its last sign. The pause runs while a silent
  command, or what a crash left, is closing. The restart comes once it has passed and they're gone, and with
  `watch`, at the next whole second.
- A second `run` is refused even if the files in nights/ have been deleted, but not if that folder itself
  has been moved or deleted.

### Stops
- The command always gets its whole closing time, even if a sleep, a hold-up or a change of the clock
  makes that run into dawn or a blackout. Only a launch that's given up is killed without it.
- A crash while closing keeps its cause even if what it left then has to be killed. If only a signal to
  whiledark began that stop, the gap names that signal. A silent command that crashes on its stop signal
  stays silent in the log and the report.
- A silent command, or what a crash leaves, gets one stop signal, even if a planned stop or a signal to
  whiledark follows. Killing it isn't mentioned in the report.
- A process of the command's that can't be killed holds up the next start, and whiledark's exit, until
  it ends.
- If whiledark is killed, the command is asked to stop, and `run` is refused until it has.
- If stet-exec is killed while the machine is too busy to list /proc in a quarter of a second, only the
  topmost of the command's processes get the stop signal. The rest are still killed after the closing time.

### The watch
- An empty new subfolder, and a rename inside the watched folder, are signs of life. So is a write in the
  same fifth of a second as an exit, if nothing is left of the command.
- Coverage ends at the last whole second that surely came before the last sign. So a sign that came during
  a hold-up only covers the time before that.
- Time in which the machine sleeps, or whiledark is held up for over a second, doesn't count toward
  `silence_seconds`. If Linux drops changes because too many came at once, or has no watches left, the
  count starts over, but that's no sign and covers nothing.
- While the watched folder is missing, unreadable or on a disk that hangs, there are no signs, so the
  command is found silent. whiledark doesn't wait for that disk when it exits. If it doesn't answer within
  10 seconds when `run` starts, it counts as unreadable.
- If the watched folder is in nights/, nothing is ever a sign.

### Clocks, disks and hold-ups
- If whiledark is held up for over 30 seconds, that time is a gap, even if the command kept running. So is
  the part of a shorter hold-up that's in a blackout, or after the noon that ends a polar night.
- The journal is written once a minute, so a power cut or a kill can turn up to a minute of capture
  into a gap, and with `watch` the time since the last sign too.
- A disk that's slow, full or hung doesn't hold up capture, and the records wait in memory. If whiledark is
  told to exit, it stops the command and then waits for a disk that's slow or hung.
- A log that isn't being read holds nothing up. Up to 1,000 lines wait for it, and they get a second at exit.

### Reports
- A second that's captured twice, after the clock was set back, counts once.
- A cause that whiledark saw is never replaced by a stop, a power cut or a jump of the clock, as it
  could be after a reboot with a clock that's behind.
- Time that wasn't captured during a blackout is put down to the blackout, whatever else went wrong. Time
  that was, since the blackout was only added later in the night, can be spoiled like any other.
- A night that the machine slept through from noon to noon is put down to whiledark not running.
- A report uses the last settings that `run` started with before the dawn that those settings give.
  If `run` never saw the night, it uses today's. `report` reads the spoiled periods in today's time zone.
- A report is saved within a minute of dawn, or of solar midnight if there's no darkness. Missing ones
  are made up for the last 30 nights, back to the station's first journal. If the last night with a journal
  is one of those 30, its report is saved again each time that `run` starts.
- A night that has a saved report and no journal only gets a new journal if `run` takes it up again before
  its dawn, as after the angle was changed or the clock was set back. Its report then comes from that one.
- `report` on a night that's under way shows the rest of it, and the last 70 seconds or so, as a gap
  that's still to come. With `watch`, so is up to `silence_seconds` more that has no record yet.
