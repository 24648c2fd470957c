#!/bin/sh
# Tests what the built program, $PROGRAM, does as a command closes its files. It runs in an empty
# folder.
set -eu
. "$(dirname "$0")/helpers.sh"

echo "A crash while closing is recorded, and is logged when whiledark is exiting too."
from=$(( $(date +%s) + 8 ))
station fragile "\"closing_seconds\": 3, \"blackouts\": [
  {\"from\": \"$(utc $from)\", \"to\": \"$(utc $((from + 1)))\"}]"
start fragile sh -c 'trap "kill -SEGV $$" TERM; echo started >> fragile/events; sleep 120 & wait'
wait_for events_are fragile "started started"
stop
test "$(grep -c 'killed by SIGSEGV while closing its files' fragile/log)" = 2
test "$(grep -c '{"crashed_while_closing":11}' fragile/nights/*.jsonl)" = 1

echo "What such a crash leaves is still killed after the closing time."
station stuck '"closing_seconds": 3'
start stuck sh -c 'trap "kill -ABRT $$" TERM
  sh -c "trap \"\" TERM; echo \$\$ > stuck/helper; exec sleep 120" & wait'
wait_for test -s stuck/helper
stop
is_gone "$(cat stuck/helper)"
grep -q 'killed by SIGABRT while closing its files' stuck/log
grep -q "didn't close in time" stuck/log

echo "The pipeline that README.md recommends keeps its file."
station piped '"closing_seconds": 30'
start piped sh -c '(echo frame; sleep 120) | (trap "" TERM; exec gzip > piped/night.gz)'
wait_for test -e piped/night.gz
sleep 1
stop
test "$(gzip -dc piped/night.gz)" = frame
