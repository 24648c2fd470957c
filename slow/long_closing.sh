#!/bin/sh
# Checks that a script's child gets a closing time of over a minute, and isn't signaled again during
# it. This takes 75 seconds. Run it in an empty folder, with the built program's path in $PROGRAM.
set -eu
. "$(dirname "$0")/../test/helpers.sh"

cat > camera <<'END'
#!/bin/sh
sh -c "trap 'trap - TERM; sleep 70; echo closed >> cam/events; exit' TERM
       echo started >> cam/events; sleep 120 & wait"
exit 1
END
chmod +x camera

station cam '"closing_seconds": 90'
start cam ./camera
wait_for events_are cam started
stop
events_are cam "started closed"
