#!/bin/sh
# Tests what the built program, $PROGRAM, does about processes that outlive the command. It runs in
# an empty folder.
set -eu
. "$(dirname "$0")/helpers.sh"

# camera STATION SECONDS: notes each signal that it gets, and ends that long after the first.
cat > camera <<'PYTHON'
#!/usr/bin/env python3
import os, signal, sys, time

station, closing = sys.argv[1], float(sys.argv[2])
end = time.monotonic() + 120

def note(name, line):
    with open(f"{station}/{name}", "a") as file:
        print(line, file=file)

def on_signal(number, _):
    global end
    note("events", signal.Signals(number).name[3:])
    end = min(end, time.monotonic() + closing)

signal.signal(signal.SIGINT, on_signal)
signal.signal(signal.SIGTERM, on_signal)
note("cameras", os.getpid())
note("events", "started")
while time.monotonic() < end:
    time.sleep(0.05)
note("events", "closed")
PYTHON
chmod +x camera

# The command's parent is stet-exec, so each command begins by noting that in STATION/helper.
kill_helper() { kill -KILL "$(cat "$1/helper")"; }

echo "If stet-exec is killed, the camera is asked to stop, and closes before the next one starts."
station loose '"closing_seconds": 8'
start loose sh -c 'echo $PPID > loose/helper; ./camera loose 6; echo done'
wait_for events_are loose started
kill_helper loose
wait_for grep -q closed loose/events
wait_for events_are loose "started TERM closed started"
kill -KILL "$(tail -n 1 loose/cameras)"
stop
grep -qF '{"awaiting_restart":{"killed":9}}' loose/nights/*.jsonl
