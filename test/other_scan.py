#!/usr/bin/env python3
"""Leads pack's output to files of every kind of contents, by every name and stream."""
import itertools
import os
import subprocess
import tempfile

from helpers import PROGRAM, SMALL_SCAN as SCAN, read, run, run_in_shell, write

REFUSAL = (2, b"starplate: the output would overwrite a scan\n")

write("scan", SCAN)
PLATE = run("pack", "scan", "-")
write("plate", PLATE)
write("target", b"")
os.symlink("target", "soft")
os.symlink("soft", "softer")
os.link("target", "hard")

NAMES = ["target", "./target", "soft", "softer"]
STREAMS = ["- >> target", "- 1<> target", "/dev/stdout 1<> target", "/dev/fd/1 >> target"]

# A damaged scan may still be mended, and a comment can take the place of the first white space.
SCANS = [SCAN, SCAN[:-1], b"P5#" + b"x" * 5000 + SCAN[2:]]
SCANS += [b"P5" + bytes([space]) for space in b" \t\n\v\f\r"]
OTHERS = [b"", b"P", b"P5", b"P5x is no scan\n", b"P5#x\ny", b"P2\n1 1\n9\n0\n", b" " + SCAN, PLATE]

for contents, output in itertools.product(SCANS, NAMES + STREAMS + ["hard"]):
    write("target", contents)
    outcome = run_in_shell(f"pack scan {output}")
    assert read("target") == contents, f"pack scan {output} changed {contents[:12]}"
    assert outcome == REFUSAL, (output, outcome)

os.remove("hard")  # Replacing a file that has two names prints a warning.

# Swapped operands get the same answer.
assert run_in_shell("pack plate scan") == REFUSAL

for contents in OTHERS:
    for output in NAMES + ["- > target", "- >> target"]:
        write("target", contents)
        outcome = run_in_shell(f"pack scan {output}")
        assert outcome == (0, b""), (contents, output, outcome)
        assert read("target") == (contents if ">>" in output else b"") + PLATE

for command, output in itertools.product(["restore", "map"], NAMES):
    write("target", b"P5 1 1 255\nx")
    assert run_in_shell(f"{command} plate {output}") == (0, b"")
    assert read("target") == run(command, "plate", "-")

# What's waiting in a pipe is neither taken nor judged.
os.mkfifo("pipe")
pipe = os.open("pipe", os.O_RDWR | os.O_NONBLOCK)
for output in ["pipe", "- > pipe"]:
    os.write(pipe, b"P5\n")
    assert run_in_shell(f"pack scan {output}") == (0, b"")
    assert os.read(pipe, 1 << 16) == b"P5\n" + PLATE
assert run_in_shell("pack scan /dev/null") == (0, b"")

# A stream's file may have no name.
with tempfile.TemporaryFile(buffering=0) as nameless:
    nameless.write(b"old")
    subprocess.run([PROGRAM, "pack", "scan", "-"], stdout=nameless, check=True)
    nameless.seek(0)
    assert nameless.read() == b"old" + PLATE
