#!/bin/sh
# Tests what the built program, $PROGRAM, does about processes that outlive the command. It runs in
# an empty folder.
set -eu
. "$(dirname "$0")/helpers.sh"

# camera STATION SECONDS: notes each signal that it gets, and ends that long after the first.
cat > camera <<'PYTHON'
#!/usr/bin/env python3
import os, signal, sys, time

station, closing = sys.argv[1], float(sys.argv[2])
end = time.monotonic() + 120

def note(name, line):
    with open(f"{station}/{name}", "a") as file:
        print(line, file=file)

def on_signal(number, _):
    global end
    note("events", signal.Signals(number).name[3:])
    end = min(end, time.monotonic() + closing)

signal.signal(signal.SIGINT, on_signal)
signal.signal(signal.SIGTERM, on_signal)
note("cameras", os.getpid())
note("events", "started")
while time.monotonic() < end:
    time.sleep(0.05)
note("events", "closed")
PYTHON
chmod +x camera

# The command's parent is stet-exec, so each command begins by noting that in STATION/helper.
kill_helper() { kill -KILL "$(cat "$1/helper")"; }

echo "If stet-exec is killed, the camera is asked to stop, and closes before the next one starts."
station loose '"closing_seconds": 30'
start loose sh -c 'echo $PPID > loose/helper; ./camera loose 6; echo done'
wait_for events_are loose started
kill_helper loose
wait_for grep -q closed loose/events
wait_for events_are loose "started TERM closed started"
kill -KILL "$(tail -n 1 loose/cameras)"
stop
grep -qF '{"awaiting_restart":{"killed":9}}' loose/nights/*.jsonl

echo "So is one that's further down, in another session. It's killed if it takes too long."
station deep '"closing_seconds": 3, "stop_signal": "SIGINT"'
start deep sh -c 'echo $PPID > deep/helper
  setsid sh -c "trap \"\" INT; ./camera deep 120; echo done"; echo done'
wait_for events_are deep started
kill_helper deep
wait_for events_are deep "started INT started"
is_gone "$(head -n 1 deep/cameras)"
stop

echo "If stet-exec is killed during a stop, the camera gets no second signal, and is waited for."
station closing '"closing_seconds": 30'
start closing sh -c 'echo $PPID > closing/helper; ./camera closing 3; echo done'
wait_for events_are closing started
kill -TERM $whiledark
wait_for events_are closing "started TERM"
kill_helper closing
wait $whiledark || true
events_are closing "started TERM closed"
test "$(grep -c 'while closing' closing/log)" = 0

echo "A crash ends the coverage. What it left is asked to stop, and closes before the restart."
station crash '"closing_seconds": 80'
start crash sh -c '[ -e crash/events ] && exec ./camera crash 0
  ./camera crash 7 & until [ -s crash/events ]; do sleep 0.1; done; date +%s > crash/exited; exit 3'
wait_for events_are crash "started TERM closed started"
stop
PYTHONPATH=$(dirname "$0") python3 - <<'PYTHON'
from pathlib import Path
from helpers import entries

exited = int(Path("crash/exited").read_text())
for second in range(exited + 1, exited + 7):
    latest = [activity for seconds, activity in entries(Path("crash")) if second in seconds][-1]
    assert latest == {"awaiting_restart": {"exited": 3}}, (second, latest)
PYTHON

echo "What a crash left gets the station's stop signal, and is killed if it takes too long."
station stuck '"closing_seconds": 3, "stop_signal": "SIGINT"'
start stuck sh -c '[ -e stuck/events ] && exec ./camera stuck 0
  setsid ./camera stuck 120 & until [ -s stuck/events ]; do sleep 0.1; done; kill -SEGV $$'
wait_for events_are stuck "started INT started"
is_gone "$(head -n 1 stuck/cameras)"
stop
grep -qF '{"awaiting_restart":{"killed":11}}' stuck/nights/*.jsonl

echo "A child that whiledark began with isn't taken for the command's."
station inherited '"closing_seconds": 30'
sh -c 'sleep 60 & echo $! > inherited/sibling; exec "$0" run inherited -- ./camera inherited 0' \
  "$PROGRAM" > inherited/log 2>&1 &
whiledark=$!
wait_for events_are inherited started
stop
kill "$(cat inherited/sibling)"

echo "If both are killed, the camera runs on, and another whiledark is refused while it has the lock."
station both '"closing_seconds": 1'
start both sh -c 'echo $PPID > both/helper; ./camera both 0; echo done'
wait_for events_are both started
kill -STOP $whiledark
kill_helper both
kill -KILL $whiledark
wait $whiledark || true
expect_in_use both ./camera both 0
events_are both started
kill "$(cat both/cameras)"
