#!/usr/bin/env python3
# Tests the watch of the built program, $PROGRAM, with real files, processes and time. It runs in an
# empty folder. Each case has a station of its own, and all but one run at once.
import os, shutil, signal, time
from contextlib import contextmanager
from pathlib import Path
from helpers import log, run_side_by_side, running, seconds_of, set_up_at_midnight, wait_for

SILENCE = 6
SILENT = "the command wrote nothing"


# Runs `script` in the watched folder, at a station where it's now about midnight.
@contextmanager
def watching(station, script):
    (station / "frames").mkdir(parents=True, exist_ok=True)
    set_up_at_midnight(station, closing_seconds=2, watch="frames", silence_seconds=SILENCE)
    with running(station, "sh", "-c", f"cd {station}/frames; touch ../started; {script}") as whiledark:
        wait_for((station / "started").exists)
        yield whiledark


def covered_until(station):
    return seconds_of(station, "capturing")[-1] + 1


# The camera does `write` every second for longer than the limit, and then only does `idle`.
def check_writer(station, write, setup=":", idle="sleep 120"):
    script = f"""{setup}; for i in $(seq {SILENCE + 3}); do sleep 1; {write}; done
        touch {station}/last; {idle}"""
    with watching(station, script):
        wait_for(lambda: SILENT in log(station))
        found = time.time()

    last = (station / "last").stat().st_mtime
    assert last + SILENCE - 1 <= found <= last + SILENCE + 2, (station, found - last)
    assert last - 2 <= covered_until(station) <= last + 0.1, (station, covered_until(station), last)


def file_that_stays_open(station):
    check_writer(station, "echo x >&4", setup="exec 4> video")


def new_subfolders_and_then_a_pause(station):
    check_writer(station, "mkdir -p $i/a/b; echo x > $i/a/b/frame", idle="kill -STOP $$")
    assert "the silent command didn't close in time" in log(station)


def files_that_are_taken_away_at_once(station):
    check_writer(station, "echo x > frame; rm frame")


def folder_made_again_for_each_frame(station):
    # The camera stays in the first folder, so Linux doesn't report that one's removal.
    frames = station / "frames"
    check_writer(station, f"rm -r {frames}; mkdir {frames}; echo x > {frames}/frame")


def folder_made_again_with_the_same_inode(station):
    # The watch hears of the old frame's removal when the folder is gone too, and looks again 10 ms
    # later. Linux only reports the folder's removal, and frees its inode, once it's closed.
    frames = station / "frames"
    with watching(station, "echo x > frame; cd ..; sleep 120") as whiledark:
        time.sleep(3)
        old_folder = os.open(frames, os.O_RDONLY)
        paused = time.time()
        whiledark.send_signal(signal.SIGSTOP)
        os.waitpid(whiledark.pid, os.WUNTRACED)
        shutil.rmtree(frames)
        whiledark.send_signal(signal.SIGCONT)
        time.sleep(0.004)
        os.close(old_folder)
        frames.mkdir()
        (frames / "frame").write_text("x")
        written = time.time()
        wait_for(lambda: SILENT in log(station))

    assert paused - 2 <= covered_until(station) <= written, (station, covered_until(station), paused)


def among_old_files_that_are_read_and_deleted(station):
    in_a_year = time.time() + 365 * 86400
    for folder in range(100):
        (station / f"frames/{folder}").mkdir(parents=True)
        for name in range(1000):
            path = station / f"frames/{folder}/{name}"
            path.touch()
            os.utime(path, (in_a_year, in_a_year))

    tidy = "for i in $(seq 20); do cat $i/*; rm -r $i; sleep 1; done"
    check_writer(station, "echo x >> 57/500", idle=tidy)


def writes_that_are_lost_while_whiledark_is_paused(station):
    # Setting their modes overflows Linux's queue of changes, with nothing that's a sign.
    room = int(Path("/proc/sys/fs/inotify/max_queued_events").read_text())
    names = [station / "frames/a", station / "frames/b"]
    (station / "frames").mkdir(parents=True)
    for name in names:
        name.touch()

    script = "until [ -e ../paused ]; do sleep 0.1; done; while sleep 1; do echo x >> a; done"
    with watching(station, script) as whiledark:
        time.sleep(1)
        whiledark.send_signal(signal.SIGSTOP)
        for count in range(room + 100):
            names[count % 2].chmod(0o644)
        (station / "paused").touch()
        time.sleep(SILENCE + 2)
        whiledark.send_signal(signal.SIGCONT)
        time.sleep(SILENCE + 2)
    assert SILENT not in log(station)


def helper_that_writes_after_the_exit(station):
    # The helper begins when the pipe closes, which is when the command exits.
    helper = "trap '' TERM; cat ../pipe; while sleep 0.1; do echo x > frame; done"
    script = f"mkfifo ../pipe; echo x > frame; ({helper}) & exec 4> ../pipe; sleep 3"
    with watching(station, script):
        wait_for(lambda: "didn't close in time" in log(station))
    covered = seconds_of(station, "capturing")
    assert len(covered) <= 1, covered


# This one goes alone, since the others' files would take that inode.
folder_made_again_with_the_same_inode(Path.cwd() / "same_inode")

cases = [
    file_that_stays_open,
    new_subfolders_and_then_a_pause,
    files_that_are_taken_away_at_once,
    folder_made_again_for_each_frame,
    among_old_files_that_are_read_and_deleted,
    writes_that_are_lost_while_whiledark_is_paused,
    helper_that_writes_after_the_exit,
]
run_side_by_side(cases)
