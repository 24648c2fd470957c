#!/usr/bin/env python3
# Tests launches of the built program, $PROGRAM, that have to wait for a file which another process
# has leased. It runs in an empty folder. Each case has a station of its own, and all run at once.
import fcntl, json, os, signal, subprocess, time
from concurrent.futures import ThreadPoolExecutor
from contextlib import contextmanager
from pathlib import Path

signal.signal(signal.SIGIO, signal.SIG_IGN)  # That's how Linux asks for a lease back.


def wait_for(is_true):
    deadline = time.monotonic() + 60
    while not is_true():
        assert time.monotonic() < deadline, "still not true after a minute"
        time.sleep(0.05)


def log(station):
    return (station / "log").read_text()


def starts(station):
    return [int(line) for line in (station / "starts").read_text().split()]


def seconds_of(station, activity):
    lines = next(station.glob("nights/*.jsonl")).read_text().splitlines()
    entries = [json.loads(line).get("entry") for line in lines]
    spans = [e["span"] for e in entries if e and e["activity"] == activity]
    return {second for span in spans for second in range(span["from"], span["to"])}


# Runs whiledark at a station where it's now about midnight. Its camera is leased until that's closed.
@contextmanager
def waiting(station, blackout=None):
    shown = [time.strftime("%Y-%m-%d %H:%M:%S", time.gmtime(second)) for second in blackout or []]
    (station / "station.json").write_text(json.dumps({
        "latitude": 0, "longitude": (540 - int(time.time()) % 86400 // 240) % 360 - 180,
        "sun_below_horizon": 12, "time_zone": "UTC", "closing_seconds": 3, "shortest_run_seconds": 1,
        "blackouts": [{"from": shown[0], "to": shown[1]}] if blackout else [],
    }))

    with open(station / "camera") as lease, open(station / "log", "w") as errors:
        fcntl.fcntl(lease, fcntl.F_SETLEASE, fcntl.F_WRLCK)
        arguments = [os.environ["PROGRAM"], "run", station, "--", station / "camera"]
        whiledark = subprocess.Popen(arguments, stderr=errors)
        try:
            wait_for(lambda: "Night of" in log(station))
            yield whiledark, lease
        finally:
            whiledark.terminate()
            assert whiledark.wait(60) == -signal.SIGTERM


def check_wait(station, seconds):
    with waiting(station) as (_, lease):
        began = int(time.time())
        time.sleep(seconds)
        released = int(time.time())
        lease.close()
        wait_for(lambda: starts(station))
        time.sleep(4)

    first = min(seconds_of(station, "capturing"))
    assert len(starts(station)) == 1 and first >= released, (station, first, released)
    assert set(range(began + 1, first)) <= seconds_of(station, "starting"), station


def short_wait(station):
    check_wait(station, 5)


def wait_beyond_the_30_seconds_of_one_try(station):
    check_wait(station, 36)


def wait_into_a_blackout(station):
    begins = int(time.time()) + 10
    with waiting(station, (begins, begins + 6)) as (_, lease):
        wait_for(lambda: time.time() >= begins + 2)
        lease.close()
        wait_for(lambda: starts(station))
        time.sleep(3)

    assert starts(station)[0] >= begins + 6 and "given up" in log(station), log(station)
    assert min(seconds_of(station, "capturing")) >= begins + 6


def signal_during_a_wait(station):
    with waiting(station) as (whiledark, _):
        time.sleep(1)
        whiledark.terminate()
        whiledark.wait(15)

        # Nothing is left that could start the command later, since that would have the lock.
        subprocess.run(["flock", "-n", station / "nights", "true"], check=True)
    assert not starts(station) and not seconds_of(station, "capturing")


cases = [short_wait, wait_beyond_the_30_seconds_of_one_try, wait_into_a_blackout, signal_during_a_wait]

# A file can't be leased while it's open for writing, even in a child that's being started.
for case in cases:
    station = Path.cwd() / case.__name__
    station.mkdir()
    (station / "starts").touch()
    (station / "camera").write_text(f"#!/bin/sh\ndate +%s >> {station}/starts\nexec sleep 120\n")
    (station / "camera").chmod(0o755)

with ThreadPoolExecutor(len(cases)) as pool:
    list(pool.map(lambda case: case(Path.cwd() / case.__name__), cases))
