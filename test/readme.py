#!/usr/bin/env python3
"""Runs README.md's examples in order, and compares what they print with what it shows."""
import os
import re
import subprocess
from pathlib import Path

from helpers import PROGRAM

PROJECT = Path(__file__).resolve().parent.parent
EXAMPLE = re.compile(r"```sh\n(.*?)```\n(?:```text\n(.*?)```)?", re.DOTALL)

# The first example builds the program, which has been done already.
build, *examples = EXAMPLE.findall((PROJECT / "README.md").read_text())
assert build == ("stet build -o tmp/starplate\ncd tmp\n", "") and examples
os.mkdir("tmp")
os.symlink(PROGRAM, "tmp/starplate")
os.symlink(PROJECT / "demo", "demo")

for commands, shown in examples:
    printed = subprocess.check_output(["sh", "-ec", commands], cwd="tmp", text=True)
    assert not shown or printed == shown, (commands, printed)
