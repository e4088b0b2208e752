#!/usr/bin/env python3
"""Leads each command's output to its input, by every name and stream that can reach a file."""
import itertools
import os
import socket
import subprocess
import tempfile

PROGRAM = os.environ["PROGRAM"]
SCAN = b"P5\n40 40\n255\n" + bytes(range(40)) * 40
LIST = b"name,left,top,width,height\na,1,1,5,5\n"


def write(name, contents):
    with open(name, "wb") as file:
        file.write(contents)


write("scan", SCAN)
PLATE = subprocess.check_output([PROGRAM, "pack", "scan", "-"])
write("plate", PLATE)
write("list", LIST)
write("input", b"")
os.symlink("input", "soft")
os.link("input", "hard")

NAMES = ["input", "./input", "soft", "hard"]
READS = NAMES + ["- < input", "- 0<> input", "/dev/stdin < input"]
PRINTS = [">> input", "1<> input", ">> hard"]
WRITES = NAMES + [f"{name} {stream}" for name in ["-", "/dev/stdout"] for stream in PRINTS]

for command, contents, inputs, outputs in [
    ("pack {} {}", SCAN, NAMES, WRITES),
    ("restore {} {}", PLATE, READS, WRITES),
    ("map {} {}", PLATE, READS, WRITES),
    ("restore --region 1,1,5,5 {} {}", PLATE, READS, WRITES),
    ("map --region 1,1,5,5 {} {}", PLATE, READS, WRITES),
    ("cut {} list cuts {}", PLATE, READS, PRINTS),
    ("cut plate {} cuts {}", LIST, READS, PRINTS),
    ("stars {} {}", PLATE, READS, PRINTS),
    ("info {} {}", PLATE, READS, PRINTS),
    ("verify scan {} {}", PLATE, READS, PRINTS),
    ("verify {} plate {}", SCAN, NAMES, PRINTS),
]:
    for paths in itertools.product(inputs, outputs):
        write("input", contents)
        line = command.format(*paths)
        outcome = subprocess.run(f'"$PROGRAM" {line}', shell=True, stderr=subprocess.PIPE)
        with open("input", "rb") as file:
            assert file.read() == contents, f"{line} changed its input"
        refusal = (2, b"starplate: the output would overwrite the input\n")
        assert (outcome.returncode, outcome.stderr) == refusal, outcome

# One socket may be both streams, as under inetd, and a stream's file may have no name.
restored = subprocess.check_output([PROGRAM, "restore", "plate", "-"])
ours, theirs = socket.socketpair()
ours.sendall(PLATE)
ours.shutdown(socket.SHUT_WR)
subprocess.run([PROGRAM, "restore", "-", "-"], stdin=theirs, stdout=theirs, check=True)
theirs.close()
assert ours.makefile("rb").read() == restored

with tempfile.TemporaryFile() as source, tempfile.TemporaryFile() as target:
    source.write(PLATE)
    source.seek(0)
    subprocess.run([PROGRAM, "restore", "-", "-"], stdin=source, stdout=target, check=True)
    target.seek(0)
    assert target.read() == restored
