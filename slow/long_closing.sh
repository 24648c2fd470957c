#!/bin/sh
# Checks that a script's child gets a closing time of over a minute, and isn't signaled again during
# it. This takes 75 seconds. Run it in an empty folder, with the built program's path in $PROGRAM.
set -eu

longitude=$(( (540 - $(date +%s) % 86400 / 240) % 360 - 180 ))  # It's about midnight there.
echo "{\"latitude\": 0, \"longitude\": $longitude, \"sun_below_horizon\": 12,
  \"closing_seconds\": 90}" > station.json

cat > camera <<'END'
#!/bin/sh
sh -c "trap 'trap - TERM; sleep 70; touch closed; exit' TERM; sleep 120 & wait"
exit 1
END
chmod +x camera

"$PROGRAM" run . -- ./camera &
whiledark=$!
sleep 3
kill -TERM $whiledark
wait $whiledark || true
test -e closed
