#!/usr/bin/env python3
"""Stops each command while it's saving, and looks at what's left in the output's folder."""
import itertools
import os
import signal
import time

from helpers import SIGNALS, read, reset_signals, run, start, write

reset_signals()

# This is a hole in the file, so it takes no room, but seconds to pack.
with open("huge", "wb") as file:
    file.write(b"P5 65536 65536 255\n")
    file.truncate(file.tell() + 65536 * 65536)

write("small", b"P5 40 400 255\n" + bytes(range(40)) * 400)
PLATE = run("pack", "small", "-")

os.mkdir("out")
os.symlink("out/old", "link")


# A plate's last byte is held back, so that its reader can't finish.
def start_saving(*arguments):
    write("out/old", b"old")
    child = start(*arguments)
    child.stdin.write(PLATE[:-1])
    child.stdin.flush()
    while os.listdir("out") == ["old"]:
        assert child.poll() is None, child.stderr.read()
        time.sleep(0.001)
    return child


commands = [("pack", "huge"), ("restore", "-"), ("map", "-")]
commands += [(name, "--region=1,1,5,5", "-") for name in ["restore", "map"]]
for case in itertools.product(commands, ["out/new", "out/old", "link"], SIGNALS):
    command, output, number = case
    with start_saving(*command, output) as child:
        child.send_signal(number)
        assert (child.wait(), child.stderr.read()) == (-number, b""), case
    assert os.listdir("out") == ["old"], (case, os.listdir("out"))
    assert read("out/old") == b"old", case

# A named pipe that nobody opens doesn't put a signal off.
os.mkfifo("pipe")
child = start("pack", "small", "pipe")
time.sleep(0.3)
child.terminate()
assert (child.wait(), child.stderr.read()) == (-signal.SIGTERM, b"")

# Under nohup, a run outlives its terminal.
signal.signal(signal.SIGHUP, signal.SIG_IGN)
child = start_saving("restore", "-", "out/new")
child.send_signal(signal.SIGHUP)
child.communicate(PLATE[-1:])
assert (child.returncode, sorted(os.listdir("out"))) == (0, ["new", "old"])
