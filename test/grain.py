#!/usr/bin/env python3
"""Runs the built program on plates with and without grain, and compares its errors with the real ones."""
import csv
import math
import os
import random
import statistics
import subprocess

SIDE = 512
SPACING = 32
FLUX = 10000
SIGMA = 1.5


def expose(stars, grain, rng):
    """A sky of 1000 with photon noise, and `grain` counts of noise that's smoothed over 3 x 3 pixels."""
    light = [[1000.0] * SIDE for _ in range(SIDE)]
    for star_x, star_y in stars:
        for y in range(int(star_y) - 9, int(star_y) + 10):
            for x in range(int(star_x) - 9, int(star_x) + 10):
                sigmas = math.hypot(x - star_x, y - star_y) / SIGMA
                light[y][x] += FLUX / (math.tau * SIGMA**2) * math.exp(-(sigmas**2) / 2)
    plain = [[rng.gauss(0, grain) for _ in range(SIDE + 2)] for _ in range(SIDE + 2)]
    return [
        [
            round(rng.gauss(mean, mean**0.5) + sum(sum(line[x : x + 3]) for line in plain[y : y + 3]) / 3)
            for x, mean in enumerate(row)
        ]
        for y, row in enumerate(light)
    ]


def check(grain):
    rng = random.Random(1)
    places = range(SPACING // 2, SIDE, SPACING)
    stars = [(x + rng.random(), y + rng.random()) for y in places for x in places]
    plate = "".join(" ".join(map(str, row)) + "\n" for row in expose(stars, grain, rng))
    output = subprocess.check_output([os.environ["PROGRAM"], "-"], input=plate, text=True)
    rows = list(csv.DictReader(output.splitlines()))
    found = [min(rows, key=lambda row: math.dist(star, (float(row["x"]), float(row["y"])))) for star in stars]
    assert not any(row["flags"] for row in found)

    truths = {"x": [x for x, _ in stars], "y": [y for _, y in stars], "flux": [FLUX] * len(stars)}
    for name, truth in truths.items():
        scatter = statistics.stdev(float(row[name]) - true for row, true in zip(found, truth))
        stated = statistics.mean(float(row[f"{name}_error"]) for row in found)
        assert 0.85 < scatter / stated < 1.15, (grain, name, scatter, stated)


check(grain=0)
check(grain=30)
