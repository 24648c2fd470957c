#!/bin/sh
# Checks that an exit is seen when whiledark launches the command at low priority on a busy core.
# That's a race, so it's tried six times, which takes two minutes. Run it in an empty folder, with
# the built program's path in $PROGRAM.
set -eu
. "$(dirname "$0")/../test/helpers.sh"

for try in 1 2 3 4 5 6; do
  station $try '"closing_seconds": 30'
  for _ in 1 2; do taskset -c 0 timeout 10 sh -c 'while :; do :; done' & done
  taskset -c 0 nice -n 19 "$PROGRAM" run $try -- \
    sh -c "sleep 60 & sleep 15; echo exited >> $try/events; exit 3" > $try/log 2>&1 &
  whiledark=$!
  wait_for events_are $try exited
  sleep 2
  grep -q 'exited with code 3' $try/log
  grep -q 'stopping what the command left' $try/log
  stop
done
