#!/usr/bin/env python3
"""Stops a command while it's saving, and looks at what's left in the output's folder."""
import os
import signal
import subprocess
import time

PROGRAM = os.environ["PROGRAM"]

# This is a hole in the file, so it takes no room, but seconds to pack.
with open("huge", "wb") as file:
    file.write(b"P5 65536 65536 255\n")
    file.truncate(file.tell() + 65536 * 65536)

os.mkdir("out")
pack = subprocess.Popen([PROGRAM, "pack", "huge", "out/plate"])
while not os.listdir("out"):
    time.sleep(0.001)
pack.send_signal(signal.SIGINT)
assert pack.wait() == -signal.SIGINT
assert os.listdir("out") == [], os.listdir("out")
