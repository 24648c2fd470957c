#!/bin/sh
# Checks that what a crash leaves gets one signal and a closing time of over a minute, and is then
# killed before the restart. This takes 75 seconds. Run it in an empty folder, with the built
# program's path in $PROGRAM.
set -eu
. "$(dirname "$0")/../test/helpers.sh"

cat > camera <<'END_OF_CAMERA'
#!/bin/sh
if [ -e cam/events ]; then
  echo restarted >> cam/events
  exec sleep 120
fi

sh -c "trap 'echo TERM >> cam/events' TERM; echo \$\$ > cam/helper
       for _ in \$(seq 120); do sleep 1; done" &
until [ -s cam/helper ]; do sleep 0.1; done
exit 1
END_OF_CAMERA
chmod +x camera

station cam '"closing_seconds": 70'
start cam ./camera
wait_for events_are cam TERM
sleep 67
kill -0 "$(cat cam/helper)"
wait_for events_are cam "TERM restarted"
is_gone "$(cat cam/helper)"
stop
