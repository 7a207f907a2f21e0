#!/usr/bin/env python3
"""Runs the built program with a catalog that goes deeper than its plate, and has few pixels."""
import csv
import math
import os
import random
import statistics
import subprocess

SIDE = 2048
SPACING = 24
SIGMA = 0.8
SKY = 900

rng = random.Random(1)


def expose(stars):
    light = [[SKY] * SIDE for _ in range(SIDE)]
    for star_x, star_y, magnitude in stars:
        peak = 10 ** (0.4 * (25 - magnitude)) / (math.tau * SIGMA**2)
        for y in range(int(star_y) - 5, int(star_y) + 7):
            for x in range(int(star_x) - 5, int(star_x) + 7):
                light[y][x] += peak * math.exp(-(math.hypot(x - star_x, y - star_y) / SIGMA) ** 2 / 2)
    with open("plate", "w") as file:
        file.writelines(" ".join(str(round(rng.gauss(mean, mean**0.5))) for mean in row) + "\n" for row in light)


def place_at(x, y):
    """At 1 arcsecond a pixel, on the equator."""
    east, north = (math.radians((along - (SIDE - 1) / 2) / 3600) for along in (x, y))
    return 180 + math.degrees(math.atan(east)), math.degrees(math.atan2(north, math.hypot(1, east)))


middles = range(SPACING // 2, SIDE - 8, SPACING)
stars = [
    (x + rng.uniform(-4, 4), y + rng.uniform(-4, 4), 18 + math.log10(rng.uniform(0.01, 1)) / 0.35)
    for x in middles
    for y in middles
]
unseen = [(rng.uniform(0, SIDE), rng.uniform(0, SIDE), rng.uniform(19, 21)) for _ in range(20000)]
in_corner = rng.sample([star for star in stars if max(star[:2]) < 250 and star[2] < 16], 5)
expose(stars)
with open("known", "w") as file:
    file.write("x,y,ra,dec,magnitude\n")
    for x, y, magnitude in stars + unseen:
        pixels = f"{x},{y}" if (x, y, magnitude) in in_corner else ","
        ra, dec = place_at(x + rng.gauss(0, 0.3), y + rng.gauss(0, 0.3))
        file.write(f"{pixels},{ra},{dec},{magnitude}\n")

run = subprocess.run([os.environ["PROGRAM"], "plate", "--references", "known"], check=True, capture_output=True, text=True)
assert run.stderr.endswith(" faint)\n"), run.stderr
rows = {(float(row["x"]) // SPACING, float(row["y"]) // SPACING): row for row in csv.DictReader(run.stdout.splitlines())}
bright = [(star, rows[star[0] // SPACING, star[1] // SPACING]) for star in stars if star[2] < 14.5]
positions = [
    3600 * math.dist(place_at(x, y), (float(row["ra"]), float(row["dec"]))) / float(row["position_error"])
    for (x, y, _), row in bright
]
magnitudes = [(float(row["magnitude"]) - star[2]) / float(row["magnitude_error"]) for star, row in bright]
for name, scores in [("positions", positions), ("magnitudes", magnitudes)]:
    ratio = statistics.fmean(score**2 for score in scores) ** 0.5
    assert 0.7 < ratio < 1.3, (name, ratio)
