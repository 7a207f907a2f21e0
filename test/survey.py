#!/usr/bin/env python3
"""Runs the built program on a large made-up plate, and checks the rules from what it writes."""
import collections
import csv
import math
import os
import random
import statistics
import subprocess

SIDE = 2048
SATURATION = 30000
ZERO_POINT = 25.0
SIGMA = 1.4
BAD_COLUMN = 700

rng = random.Random(1)
Star = collections.namedtuple("Star", "x y magnitude")


def sky(x, y):
    """A slope, and a falloff toward the corners."""
    return 900 + 0.1 * x - 300 * (math.hypot(x - SIDE / 2, y - SIDE / 2) / SIDE) ** 2


def expose(stars):
    light = [[sky(x, y) for x in range(SIDE)] for y in range(SIDE)]
    for star in stars:
        peak = 10 ** (0.4 * (ZERO_POINT - star.magnitude)) / (math.tau * SIGMA**2)
        for y in range(max(int(star.y) - 9, 0), min(int(star.y) + 10, SIDE)):
            for x in range(max(int(star.x) - 9, 0), min(int(star.x) + 10, SIDE)):
                light[y][x] += peak * math.exp(-(math.hypot(x - star.x, y - star.y) / SIGMA) ** 2 / 2)
    return [[min(round(rng.gauss(mean, mean**0.5)), SATURATION) for mean in row] for row in light]


def run(counts, references):
    """Returns the catalog's rows and the source map."""
    with open("plate", "w") as file:
        file.writelines(" ".join(map(str, row)) + "\n" for row in counts)
    with open("mask", "w") as file:
        file.write((" ".join("01"[x == BAD_COLUMN] for x in range(SIDE)) + "\n") * SIDE)
    with open("known", "w") as file:
        csv.writer(file).writerows([Star._fields, *references])
    options = f"plate --mask mask --references known --map map --saturation {SATURATION}".split()
    output = subprocess.check_output([os.environ["PROGRAM"], *options], text=True)
    with open("map") as file:
        source_map = [[int(word) for word in line.split()] for line in file]
    return list(csv.DictReader(output.splitlines())), source_map


def check_pixels_and_flags(counts, rows, source_map):
    areas, touched = collections.Counter(), collections.defaultdict(set)
    for y, ids in enumerate(source_map):
        for x, source in enumerate(ids):
            if source == 0:
                continue
            areas[source] += 1
            if min(x, y) == 0 or max(x, y) == SIDE - 1:
                touched[source].add("edge")
            if abs(x - BAD_COLUMN) <= 1:
                touched[source].add("masked")
            if counts[y][x] >= SATURATION:
                touched[source].add("saturated")

    assert areas == {int(row["id"]): int(row["area"]) for row in rows}
    assert set().union(*touched.values()) == {"edge", "masked", "saturated"}
    for row in rows:
        assert touched[int(row["id"])] <= set(row["flags"].split()), row
        assert not (row["flags"] and row["sets_scale"] == "1"), row
        assert all(0 < float(row[name]) < math.inf for name in ["x_error", "y_error", "flux_error"]), row


def is_isolated(star, stars):
    """Whether the star is too faint to saturate, and far from anything else that could flag it."""
    gaps = [star.x, star.y, SIDE - 1 - star.x, SIDE - 1 - star.y, abs(star.x - BAD_COLUMN)]
    near = [other for other in stars if abs(other.x - star.x) < 14 and abs(other.y - star.y) < 14]
    return star.magnitude > 11.2 and min(gaps) > 8 and near == [star]


def check_against_truth(stars, rows, source_map):
    found = [(star, source_map[round(star.y)][round(star.x)]) for star in stars]
    star_counts = collections.Counter(source for _, source in found)
    missed = [star for star, source in found if source == 0 and round(star.x) != BAD_COLUMN]
    invented = [row for row in rows if int(row["id"]) not in star_counts and not row["flags"]]
    assert missed == [], missed
    assert len(invented) <= 3, invented

    clean = [(star, rows[source - 1]) for star, source in found if source and star_counts[source] == 1]
    clean = [(star, row) for star, row in clean if not row["flags"]]
    isolated = {star for star in stars if is_isolated(star, stars)}
    assert len(isolated) > 1000 and isolated <= {star for star, _ in clean}
    for name in Star._fields:
        scores = [(float(row[name]) - getattr(star, name)) / float(row[f"{name}_error"]) for star, row in clean]
        mean, spread = statistics.mean(scores), statistics.stdev(scores)
        assert abs(mean) < 0.15 and 0.85 < spread < 1.15, (name, mean, spread)


stars = [Star(rng.uniform(0, SIDE - 1), rng.uniform(0, SIDE - 1), rng.uniform(10.5, 16)) for _ in range(4000)]
counts = expose(stars)
rows, source_map = run(counts, stars[:300])
check_pixels_and_flags(counts, rows, source_map)
check_against_truth(stars, rows, source_map)
