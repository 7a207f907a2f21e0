#!/usr/bin/env python3
"""Runs the built program on plates with bad columns and other marks, and no mask."""
import csv
import math
import os
import random
import subprocess

SIDE = 512
SIGMA = 1.2
SATURATED = 65535
BAD_COLUMNS = {31, 64, 160, 256, 352, 448}

rng = random.Random(1)
middles = range(16, SIDE, 32)
stars = [(x + rng.uniform(-1, 1), y + rng.uniform(-1, 1)) for x in middles for y in middles]
profile = [[0.0] * SIDE for _ in range(SIDE)]
for star_x, star_y in stars:
    for y in range(int(star_y) - 7, int(star_y) + 9):
        for x in range(int(star_x) - 7, int(star_x) + 9):
            sigmas = math.hypot(x - star_x, y - star_y) / SIGMA
            profile[y][x] = math.exp(-(sigmas**2) / 2) / (math.tau * SIGMA**2)


def with_photon_noise(share):
    mean = 1000 + 8000 * share
    return round(rng.gauss(mean, mean**0.5))


def less_a_dark(share):
    return round(round(rng.gauss(50 + 300 * share, 0.5)) - rng.gauss(5, 0.05), 2)


def check(expose, mark_at, expected):
    """The expected stars have to be listed, and hardly anything else without a flag."""
    with open("plate", "w") as file:
        for y, row in enumerate(profile):
            print(*(min(expose(share) + mark_at(x, y), SATURATED) for x, share in enumerate(row)), file=file)

    run = subprocess.run([os.environ["PROGRAM"], "plate"], check=True, capture_output=True, text=True)
    found = {(float(row["x"]), float(row["y"])): row["flags"] for row in csv.DictReader(run.stdout.splitlines())}
    missed = [star for star in expected if all(math.dist(star, place) > 1 for place in found)]
    assert missed == [], missed
    false = [place for place, flags in found.items() if not flags and all(math.dist(star, place) > 1 for star in stars)]
    assert len(false) <= 1, false


specks = {(x, y) for x in range(SIDE) for y in range(SIDE) if profile[y][x] < 1e-6 and rng.random() < 0.045}
between_lines = [star for star in stars if all(5 < along % 50 < 45 for along in star)]
for expose in [with_photon_noise, less_a_dark]:
    for height in [3000, SATURATED]:
        check(expose, lambda x, y: height * (x in BAD_COLUMNS), stars)
    check(expose, lambda x, y: SATURATED * ((x, y) in specks), stars)
    check(expose, lambda x, y: 2000 * (x % 50 == 0 or y % 50 == 0), between_lines)
