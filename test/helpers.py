# What the Python scripts share. A station is the Path of its folder.
import json, os, signal, subprocess, time
from concurrent.futures import ThreadPoolExecutor
from contextlib import contextmanager
from pathlib import Path


def wait_for(is_true):
    deadline = time.monotonic() + 60
    while not is_true():
        assert time.monotonic() < deadline, "still not true after a minute"
        time.sleep(0.05)


# Returns a second since 1970 as station.json takes it.
def utc(second):
    return time.strftime("%Y-%m-%d %H:%M:%S", time.gmtime(second))


# Puts the station on the equator, wherever it's now about midnight.
def set_up_at_midnight(station, **settings):
    longitude = (540 - int(time.time()) % 86400 // 240) % 360 - 180
    place = {"latitude": 0, "longitude": longitude, "sun_below_horizon": 12, "time_zone": "UTC"}
    (station / "station.json").write_text(json.dumps({**place, **settings}))


# Runs whiledark for the length of a `with`, and then stops it, even if it has been paused.
@contextmanager
def running(station, *command):
    with open(station / "log", "w") as errors:
        whiledark = subprocess.Popen([os.environ["PROGRAM"], "run", station, "--", *command], stderr=errors)
    try:
        yield whiledark
    finally:
        whiledark.send_signal(signal.SIGCONT)
        whiledark.terminate()
        assert whiledark.wait(60) == -signal.SIGTERM


def log(station):
    return (station / "log").read_text()


# Returns the seconds, as a range, and the activity of each entry in the station's one journal.
def entries(station):
    lines = next(station.glob("nights/*.jsonl")).read_text().splitlines()
    found = [json.loads(line).get("entry") for line in lines]
    return [(range(entry["span"]["from"], entry["span"]["to"]), entry["activity"]) for entry in found if entry]


# Returns the seconds that the journal puts down to that activity, in the journal's order.
def seconds_of(station, wanted):
    return [second for seconds, activity in entries(station) if activity == wanted for second in seconds]


# A case is a function that takes a station of its own.
def station_for(case):
    return Path.cwd() / case.__name__


def run_side_by_side(cases):
    with ThreadPoolExecutor(len(cases)) as pool:
        list(pool.map(lambda case: case(station_for(case)), cases))
