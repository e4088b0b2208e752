"""Prints a made-up glass negative as a 16-bit PGM: python3 make_sky.py [WIDTH HEIGHT] > sky.pgm

It has uneven fog, grain, slightly trailed stars, a galaxy, a faint nebula, a meteor and pinholes.
"""
import array
import math
import random
import sys

WHITE = 65535
GRAIN = 200


def star(dx, dy):
    along, across = 0.8 * dx + 0.6 * dy, 0.8 * dy - 0.6 * dx
    return (1 + (along / 4.6) ** 2 + (across / 3.7) ** 2) ** -4


def galaxy(dx, dy):
    return math.exp(-math.hypot((dx + dy) / 24, (dx - dy) / 9))


def nebula(dx, dy):
    return math.exp(-((dx / 60) ** 2) - ((dy + 15 * math.sin(dx / 25)) / 30) ** 2)


def pinhole(dx, dy):
    return math.hypot(dx, dy) < 2.5


def make_sky(width, height):
    rng = random.Random(1)

    def fog(x, y):
        return 12000 + 1500 * math.sin(x / 900 + 0.4) * math.cos(y / 1100)

    rows = [[rng.gauss(fog(x, y), GRAIN) for x in range(width)] for y in range(height)]

    def add(shape, at_x, at_y, peak, reach):
        for y in range(max(int(at_y) - reach, 0), min(int(at_y) + reach + 1, height)):
            for x in range(max(int(at_x) - reach, 0), min(int(at_x) + reach + 1, width)):
                rows[y][x] += peak * shape(x - at_x, y - at_y)

    for _ in range(width * height // 2500):
        add(star, rng.uniform(0, width), rng.uniform(0, height), 900 * rng.paretovariate(0.9), 16)
    add(galaxy, 0.3 * width, 0.3 * height, 9000, 130)
    add(nebula, 0.7 * width, 0.7 * height, 400, 160)
    for step in range(width // 3):
        add(star, 0.55 * width + step, 0.1 * height + 0.4 * step, 300, 10)
    for _ in range(4):
        add(pinhole, rng.uniform(0, width), rng.uniform(0, height), -8000, 4)

    pixels = array.array("H", (WHITE - min(round(light), WHITE) for row in rows for light in row))
    if sys.byteorder == "little":
        pixels.byteswap()
    return f"P5\n{width} {height}\n{WHITE}\n".encode() + pixels.tobytes()


sys.stdout.buffer.write(make_sky(*map(int, sys.argv[1:] or (1024, 768))))
