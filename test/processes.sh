#!/bin/sh
# Tests the built program, $PROGRAM, with real processes, signals and time. It runs in an empty
# folder.
set -eu
. "$(dirname "$0")/helpers.sh"

# The script exits as soon as it's signaled. The program that it runs takes longer to close.
cat > tidy <<'END'
#!/bin/sh
sh -c "trap 'trap \"\" TERM; sleep $2; echo closed >> $1/events; exit' TERM
       echo started >> $1/events; sleep 120 & wait"
exit 1
END

# Neither this nor the process that it sends to another session will stop when asked.
cat > stubborn <<'END'
#!/bin/sh
trap '' TERM
setsid sh -c "echo \$\$ > $1/escaped; exec sleep 120" &
exec sleep 120
END

# This notes each signal that it gets, and takes a second to close.
cat > listener <<'END'
#!/bin/sh
trap "echo INT >> $1/events; asked=yes" INT
trap "echo TERM >> $1/events; asked=yes" TERM
echo started >> $1/events
for _ in $(seq 120); do [ -n "$asked" ] || sleep 1; done
sleep 1
echo closed >> $1/events
END
chmod +x tidy stubborn listener

echo "A blackout closes the capture, which starts again afterward."
from=$(( $(date +%s) + 12 ))
station blackout "\"closing_seconds\": 4, \"blackouts\": [
  {\"from\": \"$(utc $from)\", \"to\": \"$(utc $((from + 2)))\"}]"
start blackout ./tidy blackout 1
wait_for events_are blackout "started closed started"
test "$(date +%s)" -ge $((from + 2))
stop
events_are blackout "started closed started closed"
"$PROGRAM" report blackout | grep -q " 2s  blackout$"
grep -q capturing blackout/nights/*.jsonl

echo "A command that won't stop is killed, with everything that it started."
station stuck '"closing_seconds": 1'
start stuck ./stubborn stuck
wait_for test -s stuck/escaped
stop
is_gone "$(cat stuck/escaped)"
grep -q 'it was killed' stuck/log

echo "If whiledark is killed, the command closes its files, and no other starts until it has."
station killed '"closing_seconds": 30'
start killed ./tidy killed 5
wait_for events_are killed started
kill -KILL $whiledark
wait $whiledark || true
expect_in_use killed ./tidy killed 0
wait_for events_are killed "started closed"
wait_for flock -n killed/nights true

echo "Clearing out the files in nights/ doesn't let a second capture start."
station cleared '"closing_seconds": 30'
start cleared ./listener cleared
wait_for events_are cleared started
rm cleared/nights/*
expect_in_use cleared ./listener cleared
stop
events_are cleared "started TERM closed"

echo "With SIGINT as the stop signal, that's all that the command gets, even if whiledark is killed."
for signal in TERM KILL; do
  station $signal '"closing_seconds": 30, "stop_signal": "SIGINT"'
  start $signal ./listener $signal
  wait_for events_are $signal started
  kill -$signal $whiledark
  wait $whiledark || true
  wait_for flock -n $signal/nights true
  events_are $signal "started INT closed"
done

echo "A journal that someone else has locked holds up neither the capture nor its stop."
station locked '"closing_seconds": 30'
mkdir locked/nights
exec 8>> "locked/nights/$("$PROGRAM" plan locked | cut -c 10-19).jsonl"
flock 8
start locked ./listener locked 8>&-
wait_for events_are locked started
kill -TERM $whiledark
wait_for events_are locked "started TERM closed"
exec 8>&-
wait $whiledark || true
grep -q "couldn't write the journal" locked/log

echo "A log that nobody is reading holds up neither a start, a stop nor the exit."
from=$(( $(date +%s) + 12 ))
station unread "\"closing_seconds\": 4, \"blackouts\": [
  {\"from\": \"$(utc $from)\", \"to\": \"$(utc $((from + 2)))\"}]"
mkfifo unread/pipe
exec 8<> unread/pipe
"$PROGRAM" run unread -- sh -c 'yes & exec ./listener unread 2> /dev/null' \
  > unread/pipe 2>&1 8>&- &
whiledark=$!
wait_for events_are unread "started TERM closed started"
kill -TERM $whiledark
wait_for events_are unread "started TERM closed started TERM closed"
wait_for flock -n unread/nights true
wait $whiledark || true
exec 8>&-

echo "A command that crashes is restarted, under the same night's name."
station crash '"closing_seconds": 1'
start crash sh -c 'echo $WHILEDARK_NIGHT >> crash/events; kill -SEGV $$'
night=$("$PROGRAM" plan crash | cut -c 10-19)
wait_for events_are crash "$night $night"
stop
grep -q 'killed by SIGSEGV' crash/log
grep -qF '{"awaiting_restart":{"killed":11}}' "crash/nights/$night.jsonl"
