#!/usr/bin/env python3
"""Gives each command an output that's full, closed or slow, on a small scan and a large one."""
import os
import signal
import subprocess
import sys
import time

from helpers import DISK_IS_FULL, PROGRAM, run, write

# These scans have no stars, so finding their polarity would search them all over several times.
QUICKLY = ["--polarity", "positive"]

if not os.path.exists("/dev/full"):
    write(os.environ["SKIP_FILE"], b"there's no /dev/full")
    sys.exit()


def expect_full(*arguments):
    with open("/dev/full", "wb") as full:
        outcome = subprocess.run([PROGRAM, *arguments], stdout=full, stderr=subprocess.PIPE)
    assert (outcome.returncode, outcome.stderr) == (2, DISK_IS_FULL), (arguments, outcome)


# The runtime stops a program that has lost 64 MB of output, so two of these are larger. The last
# is so wide that one shelf is.
for width, height in [(40, 40), (8192, 8192), (4_400_000, 8)]:
    scan = f"P5\n{width} {height}\n65535\n".encode() + b"\x12\x34" * (width * height)
    write("scan", scan)
    run("pack", "scan", "plate", *QUICKLY)

    expect_full("pack", "scan", "-", *QUICKLY)
    expect_full("restore", "plate", "-")
    expect_full("stars", "plate")
    expect_full("map", "plate", "-")
    expect_full("restore", "plate", "-", "--region", "1,0,9999999,9999")
    expect_full("map", "plate", "-", "--region", "1,0,9999999,9999")
    expect_full("info", "plate")
    expect_full("verify", "scan", "plate")

    # A reader that's late loses nothing, even through a pipe that doesn't block.
    read_end, write_end = os.pipe()
    os.set_blocking(write_end, False)
    restore = subprocess.Popen([PROGRAM, "restore", "plate", "-"], stdout=write_end)
    os.close(write_end)
    time.sleep(0.2)
    with open(read_end, "rb") as pipe:
        assert pipe.read() == scan
    assert restore.wait() == 0

    # A reader that has left ends it quietly, as it does any tool.
    for output in ["-", "/dev/stdout"]:
        read_end, write_end = os.pipe()
        os.close(read_end)
        outcome = subprocess.run(
            [PROGRAM, "restore", "plate", output], stdout=write_end, stderr=subprocess.PIPE
        )
        os.close(write_end)
        assert (outcome.returncode, outcome.stderr) == (-signal.SIGPIPE, b""), outcome
