# What the shell scripts that run real processes share.
whiledark=
trap 'code=$?; kill $whiledark 2> /dev/null || true; [ $code = 0 ] || tail -n 20 ./*/log' EXIT

# wait_for TEST...: waits up to a minute for the test to pass.
wait_for() {
  for _ in $(seq 600); do
    if "$@"; then return; fi
    sleep 0.1
  done
  echo "still not true: $*"
  exit 1
}

is_gone() { ! kill -0 "$1" 2> /dev/null; }
events_are() { [ "$(cat "$1/events" 2> /dev/null | tr '\n' ' ')" = "$2 " ]; }
utc() { date -u -d "@$1" '+%F %T'; }

# station NAME SETTINGS: makes a station on the equator, wherever it's now about midnight.
station() {
  mkdir "$1"
  longitude=$(( (540 - $(date +%s) % 86400 / 240) % 360 - 180 ))
  cat > "$1/station.json" <<END
{"latitude": 0, "longitude": $longitude, "sun_below_horizon": 12, "time_zone": "UTC",
 "shortest_run_seconds": 1, $2}
END
}

# start NAME COMMAND...
start() {
  name=$1
  shift
  "$PROGRAM" run "$name" -- "$@" >> "$name/log" 2>&1 &
  whiledark=$!
}

stop() {
  kill -TERM $whiledark
  status=0
  wait $whiledark || status=$?
  test $status = 143  # This is how the shell reports SIGTERM.
}

# expect_in_use NAME COMMAND...: checks that a second `run` of the station is refused.
expect_in_use() {
  name=$1
  shift
  status=0
  timeout 20 "$PROGRAM" run "$name" -- "$@" 2> refusal || status=$?
  test $status = 1
  grep -q 'is using this station' refusal
}
