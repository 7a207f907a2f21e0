#!/usr/bin/env python3
"""Runs the built program on a large plate of equal stars, which is vignetted and dusty."""
import csv
import math
import os
import pathlib
import random
import statistics
import subprocess

SIDE = 1024
SPACING = 32
FLUX = 100000
SIGMA = 1.1

rng = random.Random(1)
places = range(SPACING // 2, SIDE, SPACING)
stars = [(x + rng.random(), y + rng.random()) for y in places for x in places]
dusty = set(rng.sample(stars, 200))


def outward(x, y):
    """From 0 in the middle to 1 in a corner."""
    return 2 * ((x / SIDE - 0.5) ** 2 + (y / SIDE - 0.5) ** 2)


def write_grid(name, rows):
    pathlib.Path(name).write_text("".join(" ".join(map(str, row)) + "\n" for row in rows))


def expose():
    light = [[1000.0] * SIDE for _ in range(SIDE)]
    flat = [[(1.1 - 0.5 * outward(x, y)) * rng.gauss(1, 0.02) for x in range(SIDE)] for y in range(SIDE)]
    for star in stars:
        for y in range(int(star[1]) - 6, int(star[1]) + 8):
            for x in range(int(star[0]) - 6, int(star[0]) + 8):
                sigmas = math.dist(star, (x, y)) / SIGMA
                light[y][x] += FLUX / (math.tau * SIGMA**2) * math.exp(-(sigmas**2) / 2)
                if star in dusty:
                    flat[y][x] *= 0.4
    caught = [[each * share for each, share in zip(*rows)] for rows in zip(light, flat)]
    write_grid("plate", [[round(rng.gauss(mean, mean**0.5)) for mean in row] for row in caught])
    write_grid("flat", flat)


def scores_with(*options):
    """How many of its errors each unflagged star's flux is off by."""
    output = subprocess.check_output([os.environ["PROGRAM"], "plate", *options], text=True)
    rows = {(float(row["x"]), float(row["y"])): row for row in csv.DictReader(output.splitlines())}
    found = {star: rows[min(rows, key=lambda place: math.dist(star, place))] for star in stars}
    return {
        star: (float(row["flux"]) - FLUX) / float(row["flux_error"])
        for star, row in found.items()
        if not row["flags"]
    }


expose()
assert statistics.stdev(scores_with().values()) > 10

scores = scores_with("--flat", "flat")
assert len(scores) > 0.98 * len(stars), len(scores)
for name, is_there in {
    "middle": lambda star: outward(*star) < 0.15,
    "corners": lambda star: outward(*star) > 0.5,
    "dust": lambda star: star in dusty,
}.items():
    there = [score for star, score in scores.items() if is_there(star)]
    mean, scatter = statistics.mean(there), statistics.stdev(there)
    assert abs(mean) < 0.25 and 0.85 < scatter < 1.15, (name, mean, scatter)
