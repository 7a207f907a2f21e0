#!/usr/bin/env python3
"""Runs the built program on a large made-up plate, and checks the rules from what it writes."""
import collections
import math
import random
import statistics

from harness import draw, expose, flux_of, rows_of, starcat, write_grid, write_references

SIDE = 2048
SATURATION = 30000
SIGMA = 1.4
BAD_COLUMN = 700

rng = random.Random(1)
Star = collections.namedtuple("Star", "x y magnitude")


def sky(x, y):
    """A slope, and a falloff toward the corners."""
    return 900 + 0.1 * x - 300 * (math.hypot(x - SIDE / 2, y - SIDE / 2) / SIDE) ** 2


def run(counts, references):
    """Returns the catalog's rows and the source map."""
    write_grid("plate", counts)
    write_grid("mask", [[int(x == BAD_COLUMN) for x in range(SIDE)]] * SIDE)
    write_references("known", "x y magnitude", references)
    catalog = starcat(f"plate --mask mask --references known --map map --saturation {SATURATION}").stdout
    with open("map") as file:
        source_map = [[int(word) for word in line.split()] for line in file]
    return rows_of(catalog), source_map


def check_pixels_and_flags(counts, rows, source_map):
    areas, touched = collections.Counter(), collections.defaultdict(set)
    for y, ids in enumerate(source_map):
        for x, source in enumerate(ids):
            if source == 0:
                continue
            areas[source] += 1
            if min(x, y) == 0 or max(x, y) == SIDE - 1:
                touched[source].add("edge")
            if abs(x - BAD_COLUMN) <= 1:
                touched[source].add("masked")
            if counts[y][x] >= SATURATION:
                touched[source].add("saturated")

    assert areas == {int(row["id"]): int(row["area"]) for row in rows}
    assert set().union(*touched.values()) == {"edge", "masked", "saturated"}
    for row in rows:
        assert touched[int(row["id"])] <= set(row["flags"].split()), row
        assert not (row["flags"] and row["sets_scale"] == "1"), row
        assert all(0 < float(row[name]) < math.inf for name in ["x_error", "y_error", "flux_error"]), row


def is_isolated(star, stars):
    """Whether the star is too faint to saturate, and far from anything else that could flag it."""
    gaps = [star.x, star.y, SIDE - 1 - star.x, SIDE - 1 - star.y, abs(star.x - BAD_COLUMN)]
    near = [other for other in stars if abs(other.x - star.x) < 14 and abs(other.y - star.y) < 14]
    return star.magnitude > 11.2 and min(gaps) > 8 and near == [star]


def check_against_truth(stars, rows, source_map):
    found = [(star, source_map[round(star.y)][round(star.x)]) for star in stars]
    star_counts = collections.Counter(source for _, source in found)
    missed = [star for star, source in found if source == 0 and round(star.x) != BAD_COLUMN]
    invented = [row for row in rows if int(row["id"]) not in star_counts and not row["flags"]]
    assert missed == [], missed
    assert len(invented) <= 3, invented

    clean = [(star, rows[source - 1]) for star, source in found if source and star_counts[source] == 1]
    clean = [(star, row) for star, row in clean if not row["flags"]]
    isolated = {star for star in stars if is_isolated(star, stars)}
    assert len(isolated) > 1000 and isolated <= {star for star, _ in clean}
    for name in Star._fields:
        scores = [(float(row[name]) - getattr(star, name)) / float(row[f"{name}_error"]) for star, row in clean]
        mean, spread = statistics.mean(scores), statistics.stdev(scores)
        assert abs(mean) < 0.15 and 0.85 < spread < 1.15, (name, mean, spread)


stars = [Star(rng.uniform(0, SIDE - 1), rng.uniform(0, SIDE - 1), rng.uniform(10.5, 16)) for _ in range(4000)]
light = draw(SIDE, [(x, y, flux_of(magnitude)) for x, y, magnitude in stars], SIGMA, sky)
counts = [[min(count, SATURATION) for count in row] for row in expose(light, rng)]
rows, source_map = run(counts, stars[:300])
check_pixels_and_flags(counts, rows, source_map)
check_against_truth(stars, rows, source_map)
