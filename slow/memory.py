#!/usr/bin/env python3
"""Compares each command's peak memory on a short scan and a tall one: slow/memory.py PROGRAM

The tall scan has 256 MB of pixels and nearly a million stars, so keeping its pixels, its plate or
its stars would each go over the allowance. It needs GNU time.
"""
import os
import random
import subprocess
import sys
import tempfile

PROGRAM = os.path.abspath(sys.argv[1])
WIDTH, BAND_ROWS, STAR_SPACING = 512, 128, 12
SHORT, TALL = 256, 2048

# The fog and the grain are kept for the whole plate, and the allocator's peak varies a little.
ALLOWANCE_KB = 8 * 1024

COMMANDS = [
    "pack scan - --coarse 0",
    "pack scan plate --coarse 0",
    "pack scan plate",
    "restore plate -",
    "restore plate restored",
    "verify scan plate",
    "map plate -",
    "stars plate",
    "info plate",
    "restore plate restored --region 1,1,999,999999",
    "map plate - --region 1,1,999,999999",
    "stars plate --region 1,1,999,999999",
    "cut plate list cuts",
]


def level(x, y):
    right, down = x % STAR_SPACING - 6, y % STAR_SPACING - 6
    return round(random.gauss(9000, 100) + 5000 * 2 ** (-(right**2 + down**2) / 1.2))


def peaks_kb(band, bands):
    with tempfile.TemporaryDirectory() as folder:
        with open(os.path.join(folder, "scan"), "wb") as file:
            file.write(f"P5 {WIDTH} {BAND_ROWS * bands} 65535\n".encode())
            file.writelines([band] * bands)
        with open(os.path.join(folder, "list"), "w") as file:
            file.write("name,left,top,width,height\nall,0,0,999,999999\n")
            file.writelines(f"{left},{left},0,2,999999\n" for left in range(WIDTH))
        return [peak_kb(command, folder) for command in COMMANDS]


def peak_kb(command, folder):
    timed = ["time", "-f", "%M", PROGRAM, *command.split()]
    streams = dict(stdout=subprocess.DEVNULL, stderr=subprocess.PIPE)
    environment = dict(os.environ, STET_CORES="3")
    return int(subprocess.run(timed, check=True, cwd=folder, env=environment, **streams).stderr)


random.seed(1)
band = b"".join(level(x, y).to_bytes(2, "big") for y in range(BAND_ROWS) for x in range(WIDTH))
has_grown = False
for command, short, tall in zip(COMMANDS, peaks_kb(band, SHORT), peaks_kb(band, TALL)):
    is_over = tall > short + ALLOWANCE_KB
    has_grown |= is_over
    print(f"{command:48}{short:8} KB, tall {tall:8} KB{'  TOO MUCH' if is_over else ''}")
sys.exit(has_grown)
