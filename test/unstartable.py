#!/usr/bin/env python3
# Tests which commands the built program, $PROGRAM, refuses at its start. It runs in an empty folder,
# at a station where it's never dark.
import itertools, os, shutil, subprocess, sys
from pathlib import Path

Path("station.json").write_text('{"latitude": 89, "longitude": 0, "sun_below_horizon": 90}')
Path("bin").mkdir()
os.environ["PATH"] = f"{Path('bin').resolve()}:{os.environ['PATH']}"


def write(path, contents, mode=0o755):
    Path(path).write_bytes(contents)
    os.chmod(path, mode)


# Returns the message, or None if the command is accepted.
def refusal(command):
    arguments = [os.environ["PROGRAM"], "run", ".", "--", command]
    with subprocess.Popen(arguments, stderr=subprocess.PIPE, errors="replace") as whiledark:
        line = whiledark.stderr.readline()
        if line.startswith("Night of"):
            whiledark.terminate()
            return None
    assert whiledark.returncode == 2, (command, whiledark.returncode, line)
    return line


for first_line, problem in [
    (b"", "no #! line"),
    (b"#!/bin/sh\r\n", "Windows line ends"),
    (b"#!/usr/bin/env sh\r\n", "Windows line ends"),
    (b"#!/no/such/sh\n", "interpreter /no/such/sh, which is missing"),
]:
    write("bin/camera", first_line + b"touch ran\n")
    for command in ["bin/camera", "camera"]:
        message = refusal(command)
        assert message and "bin/camera" in message and problem in message, (first_line, message)
assert not Path("ran").exists()


# What Linux makes of a script is what's right. Returns None if Linux won't start it, and otherwise
# whether it gets as far as its first statement.
def gets_going(contents):
    write("camera", contents)
    try:
        return b"42" in subprocess.run("./camera", capture_output=True, timeout=60).stdout
    except OSError:
        return None


write("wrapper", b'#!/bin/sh\necho 42\n')
write("not_executable", b"#!/bin/sh\n", 0o644)
os.symlink("/bin/sh", b"bin/\xff")
os.symlink("/bin/sh", "bin/mended\r")  # Some people get round Windows line ends like this.
os.symlink(sys.executable, "bin/python3.x")

shell, other = b"echo 42", b"print(42)"
interpreters = [
    (name, shell)
    for name in [
        b"", b"/bin/sh", b"/bin/sh -e", b"/bin/sh\t-e", b"/bin/sh\0x", b"/bin", b"/no/such/sh", b"sh",
        b"wrapper", b"./wrapper -x", b"./not_executable", b"bin/\xff", b"bin/mended", b"/" * 300 + b"bin/sh",
        b"/usr/bin/env sh", b"/usr/bin/env mended", b"/usr/bin/env no_such_sh", b"/usr/bin/env -S sh -e",
    ]
] + [(b"bin/python3.x" + options, other) for options in [b"", b" -u", b" -Wignore"]]
if perl := shutil.which("perl"):
    interpreters.append((os.fsencode(perl) + b" -w", other))

starts = [b"#!", b"#! \t", b"# !", b"\n#!", b"\xef\xbb\xbf#!"]
ends = [b"\n", b" \n", b"\r\n", b" \r\n", b"\n\r\n"]
for start, (interpreter, body), end in itertools.product(starts, interpreters, ends):
    if b"\0" in interpreter and not start.startswith(b"#!"):
        continue  # That's no script, so it's left to the launch.

    contents = start + interpreter + end + body
    has_cr = end.endswith(b"\r\n") and not end.startswith(b"\n")
    works_without_cr = has_cr and gets_going(contents.replace(b"\r", b""))
    works = gets_going(contents)
    message = refusal("./camera")
    if works:
        assert message is None, (contents, message)
    elif works_without_cr:
        assert message and "Windows line ends" in message, (contents, message)
    elif works is None:
        assert message, contents
    elif not has_cr:
        assert message is None, (contents, message)

for contents in [b"", b"#", b"#!", b"#!/bin/sh"]:
    is_started = gets_going(contents) is not None
    assert (refusal("./camera") is None) == is_started, contents

assert refusal("true") is None and refusal(sys.executable) is None
