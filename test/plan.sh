#!/bin/sh
# Tests the built program, $PROGRAM, with the machine's own time zones. It runs in an empty folder.
set -eu

mkdir cam
cat > cam/station.json <<'END'
{"latitude": 52.52, "longitude": 13.4, "sun_below_horizon": 12, "time_zone": "Europe/Berlin"}
END
"$PROGRAM" plan cam --night 2027-10-30 | grep -q '^Night of 2027-10-30: dark from .* CEST to .* CET '
