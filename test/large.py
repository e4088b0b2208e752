#!/usr/bin/env python3
"""Runs the built program on a 128 MB scan, and checks a small one without the program's help."""
import array
import os
import subprocess
import sys


def run(*arguments, cores=None):
    command = [os.environ["PROGRAM"], *arguments]
    environment = dict(os.environ, STET_CORES=str(cores)) if cores else None
    return subprocess.run(command, check=True, stdout=subprocess.PIPE, env=environment).stdout


def contents(name):
    with open(name, "rb") as file:
        return file.read()


def body(pgm):
    return pgm.split(b"\n", 3)[3]


def levels(pgm):
    pixels = array.array("H", body(pgm))
    if sys.byteorder == "little":
        pixels.byteswap()
    return pixels


SIDE, REPEATS = 512, 16
make_sky = os.path.join(os.path.dirname(__file__), "..", "demo", "make_sky.py")
sky = subprocess.check_output([sys.executable, make_sky, str(SIDE), str(SIDE)])
with open("sky.pgm", "wb") as file:
    file.write(sky)

run("pack", "sky.pgm", "sky.plate", "--coarse", "500", "--fine", "20")
restored, fine_map = levels(run("restore", "sky.plate", "-")), body(run("map", "sky.plate", "-"))
assert len(restored) == len(fine_map) == SIDE * SIDE
assert 0 < fine_map.count(255) < SIDE * SIDE / 3
for before, after, is_fine in zip(levels(sky), restored, fine_map):
    assert abs(before - after) <= (20 if is_fine else 500)

pixels = body(sky)
band = b"".join(pixels[at : at + 2 * SIDE] * REPEATS for at in range(0, len(pixels), 2 * SIDE))
with open("large.pgm", "wb") as file:
    file.write(f"P5 {SIDE * REPEATS} {SIDE * REPEATS} 65535\n".encode())
    file.writelines([band] * REPEATS)

run("pack", "large.pgm", "large.plate")
run("verify", "large.pgm", "large.plate")
run("pack", "large.pgm", "thin.plate", "--strip-rows", "40")
stars = run("stars", "large.plate").splitlines()
assert stars == run("stars", "thin.plate").splitlines()
assert len(set(stars)) == len(stars) > 80 * REPEATS**2

# Files and pipes are written by different code, and the cores decide how the work is cut up.
run("restore", "large.plate", "restored.pgm")
assert run("pack", "large.pgm", "-", cores=7) == contents("large.plate")
assert run("restore", "large.plate", "-", cores=7) == contents("restored.pgm")
assert run("restore", "thin.plate", "-", cores=2) == contents("restored.pgm")
