#!/usr/bin/env python3
"""Runs the built program on a large plate of equal stars, which is vignetted and dusty."""
import random
import statistics

from harness import draw, expose, nearest_rows, rows_of, starcat, write_grid

SIDE = 1024
SPACING = 32
FLUX = 100000
SIGMA = 1.1

rng = random.Random(1)
places = range(SPACING // 2, SIDE, SPACING)
stars = [(x + rng.random(), y + rng.random()) for y in places for x in places]
dusty = set(rng.sample(stars, 200))


def outward(x, y):
    """From 0 in the middle to 1 in a corner."""
    return 2 * ((x / SIDE - 0.5) ** 2 + (y / SIDE - 0.5) ** 2)


def write_plate_and_flat():
    light = draw(SIDE, [(x, y, FLUX) for x, y in stars], SIGMA, lambda x, y: 1000)
    flat = [[(1.1 - 0.5 * outward(x, y)) * rng.gauss(1, 0.02) for x in range(SIDE)] for y in range(SIDE)]
    for star_x, star_y in dusty:
        for y in range(int(star_y) - 6, int(star_y) + 8):
            for x in range(int(star_x) - 6, int(star_x) + 8):
                flat[y][x] *= 0.4
    caught = [[each * share for each, share in zip(*rows)] for rows in zip(light, flat)]
    write_grid("plate", expose(caught, rng))
    write_grid("flat", flat)


def scores_with(options):
    """How many of its errors each unflagged star's flux is off by."""
    found = nearest_rows(stars, rows_of(starcat(f"plate {options}").stdout))
    return {
        star: (float(row["flux"]) - FLUX) / float(row["flux_error"])
        for star, row in zip(stars, found)
        if not row["flags"]
    }


write_plate_and_flat()
assert statistics.stdev(scores_with("").values()) > 10

scores = scores_with("--flat flat")
assert len(scores) > 0.98 * len(stars), len(scores)
for name, is_there in {
    "middle": lambda star: outward(*star) < 0.15,
    "corners": lambda star: outward(*star) > 0.5,
    "dust": lambda star: star in dusty,
}.items():
    there = [score for star, score in scores.items() if is_there(star)]
    mean, scatter = statistics.mean(there), statistics.stdev(there)
    assert abs(mean) < 0.25 and 0.85 < scatter < 1.15, (name, mean, scatter)
