#!/usr/bin/env python3
"""Runs the built program on a 128 MB scan, and checks a small one without the program's help."""
import array
import os
import random
import subprocess
import sys

from helpers import read, run, write


def body(pgm):
    return pgm.split(b"\n", 3)[3]


def levels(pgm):
    pixels = array.array("H", body(pgm))
    if sys.byteorder == "little":
        pixels.byteswap()
    return pixels


SIDE, REPEATS = 512, 16
make_sky = os.path.join(os.path.dirname(__file__), "..", "demo", "make_sky.py")
sky = subprocess.check_output([sys.executable, make_sky, str(SIDE), str(SIDE)])
write("sky.pgm", sky)

run("pack", "sky.pgm", "sky.plate", "--coarse", "500", "--fine", "20")
restored, fine_map = levels(run("restore", "sky.plate", "-")), body(run("map", "sky.plate", "-"))
assert len(restored) == len(fine_map) == SIDE * SIDE
assert 0 < fine_map.count(255) < SIDE * SIDE / 3
for before, after, is_fine in zip(levels(sky), restored, fine_map):
    assert abs(before - after) <= (20 if is_fine else 500)

pixels = body(sky)
band = b"".join(pixels[at : at + 2 * SIDE] * REPEATS for at in range(0, len(pixels), 2 * SIDE))
with open("large.pgm", "wb") as file:
    file.write(f"P5 {SIDE * REPEATS} {SIDE * REPEATS} 65535\n".encode())
    file.writelines([band] * REPEATS)

run("pack", "large.pgm", "large.plate")
run("verify", "large.pgm", "large.plate")
run("pack", "large.pgm", "thin.plate", "--strip-rows", "40")
stars = run("stars", "large.plate").splitlines()
assert stars == run("stars", "thin.plate").splitlines()
assert len(set(stars)) == len(stars) > 80 * REPEATS**2

# Files and pipes are written by different code, and the cores decide how the work is cut up.
run("restore", "large.plate", "restored.pgm")
assert run("pack", "large.pgm", "-", cores=7) == read("large.plate")
assert run("restore", "large.plate", "-", cores=7) == read("restored.pgm")
assert run("restore", "thin.plate", "-", cores=2) == read("restored.pgm")

# Regions are what the whole plate has there, however the strips and the cores cut up the work.
LARGE = SIDE * REPEATS
whole, whole_map = body(read("restored.pgm")), body(run("map", "large.plate", "-"))
places = [[float(number) + 0.5 for number in star.split(b",")[:2]] for star in stars[1:]]


def crop(picture, size, left, top, width, height):
    starts = [size * (y * LARGE + left) for y in range(top, top + height)]
    return b"".join(picture[start : start + size * width] for start in starts)


random.seed(1)
regions = [(0, 5000, LARGE, 300), (LARGE - 1, LARGE - 1, 1, 1), (77, 3, 50, 2000)] + [
    (random.randrange(8000), random.randrange(8000), random.randint(1, 99), random.randint(1, 99))
    for _ in range(40)
]
limits = [line.split()[2].rstrip(b",") for line in run("info", "large.plate").splitlines()[2:4]]
lines, table, pictures = ["name,left,top,width,height"], [], []
for name, (left, top, width, height) in enumerate(regions):
    lines.append(f"{name},{left},{top},{width},{height}")
    count = sum(left <= x < left + width and top <= y < top + height for x, y in places)
    limit = limits[0 not in crop(whole_map, 1, left, top, width, height)]
    table.append(f"{lines[-1]},{count},{limit.decode()}")
    header = f"P5\n# origin {left} {top}\n{width} {height}\n65535\n".encode()
    pictures.append(header + crop(whole, 2, left, top, width, height))

write("list.csv", "\n".join(lines).encode())
for plate, cores in [("large.plate", 1), ("large.plate", 7), ("thin.plate", 4)]:
    assert run("cut", plate, "list.csv", f"{cores}", cores=cores).decode().split()[1:] == table
    for name, picture in enumerate(pictures):
        assert read(f"{cores}/{name}.pgm") == picture
    for line, picture in zip(lines[1:6], pictures):
        assert run("restore", plate, "-", "--region", line.split(",", 1)[1], cores=cores) == picture
