#!/usr/bin/env python3
# Tests launches of the built program, $PROGRAM, that have to wait for a file which another process
# has leased. It runs in an empty folder. Each case has a station of its own, and all run at once.
import fcntl, signal, subprocess, time
from contextlib import contextmanager
from helpers import log, run_side_by_side, running, seconds_of, set_up_at_midnight, station_for, utc, wait_for

signal.signal(signal.SIGIO, signal.SIG_IGN)  # That's how Linux asks for a lease back.


def starts(station):
    return [int(line) for line in (station / "starts").read_text().split()]


# Runs whiledark at a station where it's now about midnight. Its camera is leased until that's closed.
@contextmanager
def waiting(station, blackout=None):
    blackouts = [{"from": utc(blackout[0]), "to": utc(blackout[1])}] if blackout else []
    set_up_at_midnight(station, closing_seconds=3, shortest_run_seconds=1, blackouts=blackouts)
    with open(station / "camera") as lease:
        fcntl.fcntl(lease, fcntl.F_SETLEASE, fcntl.F_WRLCK)
        with running(station, station / "camera") as whiledark:
            wait_for(lambda: "Night of" in log(station))
            yield whiledark, lease


def check_wait(station, seconds):
    with waiting(station) as (_, lease):
        began = int(time.time())
        time.sleep(seconds)
        released = int(time.time())
        lease.close()
        wait_for(lambda: starts(station))
        time.sleep(4)

    first = min(seconds_of(station, "capturing"))
    assert len(starts(station)) == 1 and first >= released, (station, first, released)
    assert set(range(began + 1, first)) <= set(seconds_of(station, "starting")), station


def short_wait(station):
    check_wait(station, 5)


def wait_beyond_the_30_seconds_of_one_try(station):
    check_wait(station, 36)


def wait_into_a_blackout(station):
    begins = int(time.time()) + 10
    with waiting(station, (begins, begins + 6)) as (_, lease):
        wait_for(lambda: time.time() >= begins + 2)
        lease.close()
        wait_for(lambda: starts(station))
        time.sleep(3)

    assert starts(station)[0] >= begins + 6 and "given up" in log(station), log(station)
    assert min(seconds_of(station, "capturing")) >= begins + 6


def signal_during_a_wait(station):
    with waiting(station) as (whiledark, _):
        time.sleep(1)
        whiledark.terminate()
        whiledark.wait(15)

        # Nothing is left that could start the command later, since that would have the lock.
        subprocess.run(["flock", "-n", station / "nights", "true"], check=True)
    assert not starts(station) and not seconds_of(station, "capturing")


cases = [short_wait, wait_beyond_the_30_seconds_of_one_try, wait_into_a_blackout, signal_during_a_wait]

# A file can't be leased while it's open for writing, even in a child that's being started.
for case in cases:
    station = station_for(case)
    station.mkdir()
    (station / "starts").touch()
    (station / "camera").write_text(f"#!/bin/sh\ndate +%s >> {station}/starts\nexec sleep 120\n")
    (station / "camera").chmod(0o755)

run_side_by_side(cases)
