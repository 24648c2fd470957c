#!/usr/bin/env python3
# Reports on the busiest journal that a night can have: a polar night with a gap every other second,
# and a restart of whiledark every ten. Then it spoils half of each minute, for 70 nights up to that one.
# It runs in an empty folder, with the program in $PROGRAM.
import json, os, subprocess
from helpers import utc

NOON = 1_797_854_400  # 2026-12-21T12:00:00Z
END = NOON + 86400


def entry(start, end, activity):
    return json.dumps({"entry": {"span": {"from": start, "to": end}, "activity": activity}}) + "\n"


def report(**more):
    with open("station.json", "w") as file:
        json.dump({"latitude": 90, "longitude": 0, "sun_below_horizon": 12, "time_zone": "UTC", **more}, file)
    command = [os.environ["PROGRAM"], "report", ".", "--night", "2026-12-21"]
    return subprocess.check_output(command, text=True).splitlines()


os.mkdir("nights")
with open("nights/2026-12-21.jsonl", "w") as file:
    for second in range(NOON, END, 2):
        if second % 10 == 0:
            file.write(entry(second, END, "interrupted"))
        file.write(entry(second, second + 1, "capturing"))
        file.write(entry(second + 1, second + 2, "closing"))

lines = report()
assert lines[1:4] == [
    "Covered: 12h 00m 00s (50.0% of the window)",
    "Missed: 12h 00m 00s in 43,200 gaps",
    "  12h 00m 00s  time kept for closing files",
], lines[:4]
assert len(lines) == 6 + 43200

lines = report(spoiled=[{"from": utc(at), "to": utc(at + 30)} for at in range(END - 70 * 86400, END, 60)])
assert lines[1:5] == [
    "Covered: 6h 00m 00s (25.0% of the window)",
    "Missed: 18h 00m 00s in 64,800 gaps",
    "  12h 00m 00s  time kept for closing files",
    "   6h 00m 00s  spoiled",
], lines[:5]
assert len(lines) == 7 + 64800
