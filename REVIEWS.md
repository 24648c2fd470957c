# Reviews
Since mended: bugs 1 and 2 of the first review, and bug 1 of the second. So are the crash while closing,
the blackout that a pause hid, and the script that can never start. The other bugs are still open.

## 2027-01-08, at f4c57d6

### Bugs, worst first

**1. A slow launch counts as covered, and can start the command inside a blackout.**
Here the command runs for 2 seconds, and its second launch has to wait about 20 for its file. A lease on
that file stands in for a disk that's spinning up or stalled. Outside the northern winter, change the
position to one where it's dark.

```sh
mkdir cam
echo '{"latitude": 89, "longitude": 0, "sun_below_horizon": 12}' > cam/station.json
printf '#!/bin/sh\ndate +"began %%T"; sleep 2; date +"ended %%T"\n' > camera; chmod +x camera
tmp/main run cam -- ./camera &
sleep 4
python3 -c "import fcntl, signal, time; signal.signal(signal.SIGIO, signal.SIG_IGN)
f = open('camera'); fcntl.fcntl(f, fcntl.F_SETLEASE, fcntl.F_WRLCK); time.sleep(24)"
sleep 4; kill $!; wait; tmp/main report cam
```

- Right: about 4s covered, and the wait a gap. README.md says that "covered" means that the command was
  running, and so does rule 6 in NOTES.md.
- Seen: the command ran from 01:44:22 to :24 and from :51 to :53, and the report says `Covered: 25s`. The
  log has no warning. It's the same with a binary in place of the script, and with `watch`.
- With `"closing_seconds": 3, "shortest_run_seconds": 2` and a blackout that begins 20 seconds after `run`
  does, the launch went through 8 seconds into the blackout. SPEC.md says that capture never starts during
  one. The command was stopped at once, before it printed its first line. Yet that run got 20 covered
  seconds, and the report shows the blackout, set for 01:39:44, as beginning at 01:39:52.

**2. Starting `run` replaces a good saved report with a false one, if that night's journal was moved away.**
Have journals and saved reports for the last two nights, the latest with `Covered: 10h 00m 00s (100.0% of
the window)`. Move that night's .jsonl elsewhere or gzip it, as one might to send it on, and leave the
older one. Then restart `run` before the next dawn.

- Right: the saved .txt stays. NOTES.md has a start make up missing reports, and save again that of "the
  last night with a journal". This one is neither.
- Seen: it's overwritten with `Covered: 0s (0.0% of the window)` and one gap, `whiledark wasn't running`.
  The log only says `saved the report for 2027-01-07`.

**3. Minor: for 70 seconds after dawn, `report` hides causes that it has.**
Run through dawn with `"closing_seconds": 3` and a command that ignores SIGTERM, and call `report` as soon
as the night's .txt is saved.

- Right: the saved report's causes. NOTES.md only has "still to come" for a night that's under way.
- Seen, 39 seconds after dawn: the .txt says `the command didn't close its files in time, and was killed`,
  and `report` says `still to come, or not recorded yet` for the same gaps.

### For the owner to decide
I saw each of these. They look deliberate, and README.md or NOTES.md names all but the first two.

- **A crash while closing files leaves no trace.** A command that died of SIGSEGV on the stop signal got
  the usual "time kept for closing files", and nothing in the log. Its files may be lost.
- **A reason is printed as it's given.** A line break in one splits the report's line.
- **A slip in a spoiled period costs whole nights.** With the date of `to` not moved past midnight, `run`
  exits with 2, so nothing is captured after the next reboot. Only reports need that setting.
- **A period that ends in the repeated hour has a hole.** In London, 2026-10-24 23:00 to 2026-10-25 01:30
  makes two gaps, with half an hour covered between them.
- **A dead camera can be covered.** With `watch`, one that never wrote got its whole run, since a blackout
  came before `silence_seconds` was up. So did one that only wrote its log in the watched folder. Without
  `watch`, so did one that was paused by SIGSTOP.
- **A working camera can be stopped as silent, with nothing covered.** That happened when it wrote through
  a memory mapping or a link inside the folder, and when `watch` was inside nights/, which `run` accepts
  without a warning.
- **Two captures can run at once.** A second `run` was let in after nights/ was moved aside. It was also
  let in after whiledark and stet-exec were both killed, when the camera had closed descriptor 3.
- **A paused whiledark lets the camera run through a blackout.** After a pause of 22 seconds, a blackout
  of 10 was recorded as captured.
- **A kill loses the last minute's record.** After SIGKILL, 25 seconds of capture showed as 0s covered.

### What else I tried, and found sound
- 240 random journals with spoiled periods and blackouts, against a separate second-by-second model, on
  the nights that the clocks change in London, Santiago and Lord Howe. 100,000 periods took 0.1 s.
- Odd times, keys, zones and values of TZ, the poles, both sides of the date line, and far dates.
- Journals that were cut short and then added to, doubled, or padded with zeros.
- Real runs through a blackout, dawn and a polar noon, and with the spoiled periods edited meanwhile.
- Ctrl-C, a closed terminal, nohup, SIGKILL, a second `run`, odd arguments, and a command that starts a
  helper as it closes. Links for the settings, nights/, the command and the watched folder, of which the
  last three were changed while in use.
- With `watch`: subfolders that were renamed, moved out, or made and removed without a break, the folder
  itself made anew, writes just inside the limit, and hold-ups of 10 and 33 seconds.

I didn't try setting the clock, a real sleep, a full disk, a command run as another user, or running out
of watches, since each needs a change to the machine.

### What README.md called proved
"The command had been started before" any captured time isn't so, as bug 1 shows. And a scratch copy with
all of these slips still passed `stet prove`:
- Dawn is rounded up to the next minute of the search.
- The pause before a restart is forgotten after one step.
- The watch's limit is 5 seconds whatever `silence_seconds` is, and every step counts as held up.
- No captured time is ever recorded.

## 2027-01-08, a second review, at e62753b
The code is the same, so the bugs above are still open. To set the clock, I shifted what whiledark alone
reads of it, with ptrace. Those cases are at 51.48 north, 0 east, in Europe/London, with the sun 12 down.

### Bugs, worst first

**1. On a busy machine, a command that has exited can count as covered for two more minutes.**
This command leaves a helper behind, and whiledark launches it at low priority on a busy core. The load
ends 5 seconds before the command does. Use a position where it's dark.

```sh
mkdir cam
echo '{"latitude": 89, "longitude": 0, "sun_below_horizon": 12}' > cam/station.json
for i in 1 2; do taskset -c 0 timeout 10 sh -c 'while :; do :; done' & done
taskset -c 0 nice -n 19 tmp/main run cam -- sh -c 'sleep 600 & date +%T; sleep 15; date +%T; exit 3' &
sleep 145; kill $!; wait; tmp/main report cam
```

- Right: the first run covers 15s, and its helper gets the stop signal at once. Rule 6 in NOTES.md says
  that no second is covered "after the command itself has exited, whatever it has left behind".
- Seen: it exited at 02:00:08, was covered until 02:02:08, and was restarted at 02:02:14. So 18 seconds of
  running gave `Covered: 2m 18s`, and two minutes of sky were lost. The log has no warning.
- It's a race. With a shorter command and a steady load, the exit was missed in 6 of 8 launches, and in 2
  of 8 with eight such loops on four cores. It wasn't in 8 each with no loop, one loop, `nice -n 10`, or
  32 loops at normal priority.

**2. Minor: after more than 30 nights off, the last night that was captured never gets its report.**
Run for a few seconds from 2026-11-10 23:00, stop it with SIGTERM, and start it on 2026-12-20 at 10:00.

- Right: nights/2026-11-10.txt is saved. NOTES.md limits missing reports to 30 nights, but says that the
  one "for the last night with a journal is saved again each time that `run` starts".
- Seen: 31 reports are saved for the nights that it was off, and none for that one. `report --night` has it.

**3. Minor: a crash is blamed for later time that it didn't cost.**
Have `"closing_seconds": 4, "shortest_run_seconds": 2`, and blackouts from 22:00:10 to :15 and from :20 to
:25. At 22:00:00, run `sh -c 'sleep 3; exit 7'`.

- Right: the time between the blackouts is too short for any run. So it's `too little time left to start`
  and `time kept for closing files`, as it is when the command doesn't crash.
- Seen: all of it is `the command exited with code 7; too little time left to restart`.

**4. Minor: a report says that whiledark wasn't running when it was.**
Run through dawn, at 06:42:28 on 2027-01-05. At 06:42:48, restart it with `"sun_below_horizon": 6`.

- Right: those 20 seconds are `it wasn't dark by the settings of that time`.
- Seen: `whiledark wasn't running`.

### For the owner to decide
I saw each of these. They look deliberate, but README.md and NOTES.md don't warn of the first two.

- **The stop signal goes to every process of the command at once, which can lose its files.** With
  `sh -c './camera | gzip > night.gz'`, a planned stop killed gzip before it had written anything. The file
  was empty, and the whole run was covered. A camera whose script passes the signal on got it twice.
- **A script that can never start is accepted.** One with no `#!` line, with Windows line ends or with a
  missing interpreter only fails at the launch, which may be at dusk. `run` doesn't exit with 2.
- **A wrong clock leaves lasting marks.** One that was a day ahead put covered time in a night still to
  come. One that was behind, after the angle had been changed that morning, replaced the finished night's
  window and saved report. A first start in 1970 led to a month of reports from before the station existed.
- **A restart overwrites corrections by hand** in the last night's saved report.
- **With no watches left, the report doesn't say so.** A working camera that then exited got 0s, and a dead
  one got its whole run. The log only says `can't watch for signs of life`, and `too many files are open`.
- **Renaming the station's folder during a run splits its journal,** since the old path is made again.

### What else I tried, and found sound
- Jumps of the clock forward and back, past dawn and into other nights. A run through 121 nights, by such
  jumps, had one launch a night and a report for each that ended, and no growth in memory or descriptors.
- Cameras under `timeout` or `setsid`, with either stop signal, one in a Python venv, and whiledark as its
  own command. A command that took 4 or 16 seconds to die of SIGKILL.
- Output that's closed, or goes to /dev/full, an unread socket or a file that isn't opened for appending.
  An ignored SIGCHLD, the program's file replaced while it ran, and a journal over a limit on file size.
- With `watch`: a flood of writes, /dev/shm, a folder above the station, hidden and non-UTF-8 names, a pipe,
  a link that loops, 500 levels of folders, and a parent that was renamed. Deleting and chmod are no signs.

I didn't try a real sleep, a disk that's really full, or a command run as another user.

### Found by the gate, and mended
test/silence.py failed as this review was landing, and did so in 12 of 200 runs of that case. If the watched
folder was removed and made again within about 10 ms, a frame written at once could be no sign, so coverage
ended at the frame before. That's the only bug here that has been mended. It can still happen on Linux
before 5.8, or on a disk that keeps no birth times.
