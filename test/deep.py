#!/usr/bin/env python3
"""Runs the built program with a catalog that goes deeper than its plate, and has few pixels."""
import math
import random

from harness import draw, expose, flux_of, root_mean_square, rows_of, starcat, write_grid, write_references

SIDE = 2048
SPACING = 24
SIGMA = 0.8
SKY = 900

rng = random.Random(1)


def place_at(x, y):
    """At 1 arcsecond a pixel, on the equator."""
    east, north = (math.radians((along - (SIDE - 1) / 2) / 3600) for along in (x, y))
    return 180 + math.degrees(math.atan(east)), math.degrees(math.atan2(north, math.hypot(1, east)))


middles = range(SPACING // 2, SIDE - 8, SPACING)
stars = [
    (x + rng.uniform(-4, 4), y + rng.uniform(-4, 4), 18 + math.log10(rng.uniform(0.01, 1)) / 0.35)
    for x in middles
    for y in middles
]
unseen = [(rng.uniform(0, SIDE), rng.uniform(0, SIDE), rng.uniform(19, 21)) for _ in range(20000)]
in_corner = rng.sample([star for star in stars if max(star[:2]) < 250 and star[2] < 16], 5)
light = draw(SIDE, [(x, y, flux_of(magnitude)) for x, y, magnitude in stars], SIGMA, lambda x, y: SKY)
write_grid("plate", expose(light, rng))
references = []
for x, y, magnitude in stars + unseen:
    pixels = (x, y) if (x, y, magnitude) in in_corner else (None, None)
    references.append((*pixels, *place_at(x + rng.gauss(0, 0.3), y + rng.gauss(0, 0.3)), magnitude))
write_references("known", "x y ra dec magnitude", references)

run = starcat("plate --references known")
assert run.stderr.endswith(" faint)\n"), run.stderr
rows = {(float(row["x"]) // SPACING, float(row["y"]) // SPACING): row for row in rows_of(run.stdout)}
bright = [(star, rows[star[0] // SPACING, star[1] // SPACING]) for star in stars if star[2] < 14.5]
positions = [
    3600 * math.dist(place_at(x, y), (float(row["ra"]), float(row["dec"]))) / float(row["position_error"])
    for (x, y, _), row in bright
]
magnitudes = [(float(row["magnitude"]) - star[2]) / float(row["magnitude_error"]) for star, row in bright]
for name, scores in [("positions", positions), ("magnitudes", magnitudes)]:
    ratio = root_mean_square(scores)
    assert 0.7 < ratio < 1.3, (name, ratio)
