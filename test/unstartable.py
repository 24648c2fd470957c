#!/usr/bin/env python3
# Tests which commands the built program, $PROGRAM, refuses at its start. It runs in an empty folder,
# at a station where it's never dark.
import os, subprocess
from pathlib import Path

Path("station.json").write_text('{"latitude": 89, "longitude": 0, "sun_below_horizon": 90}')
Path("bin").mkdir()
os.environ["PATH"] = f"{Path('bin').resolve()}:{os.environ['PATH']}"


def write(path, contents, mode=0o755):
    Path(path).write_bytes(contents)
    os.chmod(path, mode)


# Returns the message, or None if the command is accepted.
def refusal(command):
    arguments = [os.environ["PROGRAM"], "run", ".", "--", command]
    with subprocess.Popen(arguments, stderr=subprocess.PIPE, errors="replace") as whiledark:
        line = whiledark.stderr.readline()
        if line.startswith("Night of"):
            whiledark.terminate()
            return None
    assert whiledark.returncode == 2, (command, whiledark.returncode, line)
    return line


for first_line, problem in [
    (b"", "no #! line"),
    (b"#!/bin/sh\r\n", "Windows line ends"),
    (b"#!/usr/bin/env sh\r\n", "Windows line ends"),
    (b"#!/no/such/sh\n", "interpreter /no/such/sh, which is missing"),
]:
    write("bin/camera", first_line + b"touch ran\n")
    for command in ["bin/camera", "camera"]:
        message = refusal(command)
        assert message and "bin/camera" in message and problem in message, (first_line, message)
assert not Path("ran").exists()
