#!/usr/bin/env python3
"""Sketches 600 streets in the built program, $PROGRAM, runs them for weeks with a hydrant open, and
checks the report that it prints. It also keeps them in a file, reopens that and runs a trial,
and then does the same with the power cut."""
import fcntl
import os
import pty
import re
import select
import struct
import subprocess
import tempfile
import termios
import time

folder = tempfile.TemporaryDirectory()
deadline = time.monotonic() + 180


def start():
    keyboard, terminal = pty.openpty()
    fcntl.ioctl(terminal, termios.TIOCSWINSZ, struct.pack("4H", 50, 200, 0, 0))
    command = [os.environ["PROGRAM"], os.path.join(folder.name, "large.village")]
    program = subprocess.Popen(command, stdin=terminal, stdout=terminal)
    os.close(terminal)
    return keyboard, program


def read():
    """Returns the next output, or nothing once the program has closed the terminal."""
    left = deadline - time.monotonic()
    assert left > 0 and select.select([keyboard], [], [], left)[0], "it took too long"
    try:
        return os.read(keyboard, 1 << 16)
    except OSError:
        return b""


def wait_for(pattern):
    seen = b""
    while not re.search(pattern, seen):
        output = read()
        assert output, f"it ended without showing {pattern}"
        seen = seen[-100:] + output


def finish():
    """Quits, and returns all that's printed from the report's date on."""
    os.write(keyboard, b"q")
    output = b"".join(iter(read, b"")).decode(errors="replace")
    assert program.wait() == 0
    return output[output.rindex("Week "):]


keyboard, program = start()
try:
    wait_for(b"flagged")

    # Pause a blank sheet, and lay a main of 300 streets, each with a dead end.
    os.write(keyboard, b"nb ")
    for _ in range(10):
        os.write(keyboard, b"dw\x1b[B" * 30 + b"r")
        wait_for(b"scroll")
        os.write(keyboard, b"r")
        wait_for(b"lay pipe")

    # Open the farthest hydrant, and run at top speed until the chart shows the fourth week. That
    # street's chart is all flush marks, so watch its neighbor's.
    os.write(keyboard, b"o\x1b[D]]]] ")
    wait_for(b"wk 4")
    os.write(keyboard, b" k")
    printed = finish()
finally:
    program.kill()

keyboard, program = start()
try:
    wait_for(b"PAUSED")

    # Abandon one trial, and let the next finish.
    os.write(keyboard, b"t")
    wait_for(b"abandon")
    os.write(keyboard, b"\x1bc")
    wait_for(b"No trials yet")
    os.write(keyboard, b"ct")
    wait_for(b"Refill")
    reopened = finish()
finally:
    program.kill()

keyboard, program = start()
try:
    wait_for(b"PAUSED")

    # Cut the power, run on at top speed for some weeks, and keep that.
    os.write(keyboard, b"p]]]] ")
    wait_for(b"wk 8")
    os.write(keyboard, b" k")
    finish()
finally:
    program.kill()

keyboard, program = start()
try:
    wait_for(b"PAUSED")
    os.write(keyboard, b"t")
    wait_for(b"Refill")
    unpowered = finish()
finally:
    program.kill()


def figure(title, report=printed):
    return int(re.search(re.escape(title) + r" +([\d,]+) L", report)[1].replace(",", ""))


parts = ["used at taps", "+ flushed", "drained for works", "in the tank", "in the pipes"]
assert figure("Pumped in") == sum(map(figure, parts)), printed[-500:]
assert figure("in the pipes") == 600 * 3534
assert figure("+ flushed") > 0 and figure("Homes went short by") > 0
assert len(re.findall(r" L +[\d,]+ L", printed)) == 600
assert reopened.startswith(printed)
assert reopened.splitlines()[-1].split()[:3] == ["1", "60%", "90%"], reopened[-500:]
assert figure("Pumped in", unpowered) == figure("Pumped in")
assert figure("Pumped in") == sum(figure(part, unpowered) for part in parts), unpowered[-500:]
assert figure("in the tank", unpowered) == 0 and figure("in the pipes", unpowered) == 600 * 3534
assert unpowered.splitlines()[-1].endswith(f" {28 * 600 * 4 * 400:,} L"), unpowered[-500:]
