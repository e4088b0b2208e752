#!/usr/bin/env python3
"""Leads each command's output to its input, by every name and stream that can reach a file."""
import itertools
import os
import socket
import subprocess
import tempfile

from helpers import LIST_HEADING, PROGRAM, SMALL_SCAN as SCAN, read, run, run_in_shell, write

LIST = LIST_HEADING + b"a,1,1,5,5\n"
REFUSAL = (2, b"starplate: the output would overwrite the input\n")

write("scan", SCAN)
PLATE = run("pack", "scan", "-")
write("plate", PLATE)
write("list", LIST)
write("input", b"")
os.symlink("input", "soft")
os.link("input", "hard")

NAMES = ["input", "./input", "soft", "hard"]
READS = NAMES + ["- < input", "- 0<> input", "/dev/stdin < input"]
PRINTS = [">> input", "1<> input", ">> hard"]
WRITES = NAMES + [f"{name} {stream}" for name in ["-", "/dev/stdout"] for stream in PRINTS]

for command, contents, inputs, outputs in [
    ("pack {} {}", SCAN, NAMES, WRITES),
    ("restore {} {}", PLATE, READS, WRITES),
    ("map {} {}", PLATE, READS, WRITES),
    ("restore --region 1,1,5,5 {} {}", PLATE, READS, WRITES),
    ("map --region 1,1,5,5 {} {}", PLATE, READS, WRITES),
    ("cut {} list cuts {}", PLATE, READS, PRINTS),
    ("cut plate {} cuts {}", LIST, READS, PRINTS),
    ("stars {} {}", PLATE, READS, PRINTS),
    ("info {} {}", PLATE, READS, PRINTS),
    ("verify scan {} {}", PLATE, READS, PRINTS),
    ("verify {} plate {}", SCAN, NAMES, PRINTS),
]:
    for paths in itertools.product(inputs, outputs):
        write("input", contents)
        line = command.format(*paths)
        outcome = run_in_shell(line)
        assert read("input") == contents, f"{line} changed its input"
        assert outcome == REFUSAL, (line, outcome)

# One socket may be both streams, as under inetd, and a stream's file may have no name.
restored = run("restore", "plate", "-")
ours, theirs = socket.socketpair()
ours.sendall(PLATE)
ours.shutdown(socket.SHUT_WR)
subprocess.run([PROGRAM, "restore", "-", "-"], stdin=theirs, stdout=theirs, check=True)
theirs.close()
assert ours.makefile("rb").read() == restored

with tempfile.TemporaryFile() as source, tempfile.TemporaryFile() as target:
    source.write(PLATE)
    source.seek(0)
    subprocess.run([PROGRAM, "restore", "-", "-"], stdin=source, stdout=target, check=True)
    target.seek(0)
    assert target.read() == restored
