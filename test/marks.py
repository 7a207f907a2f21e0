#!/usr/bin/env python3
"""Runs the built program on plates with bad columns and other marks, and no mask."""
import random

from harness import center_of, draw, rows_of, starcat, unmatched, with_photon_noise, write_grid

SIDE = 512
SIGMA = 1.2
SATURATED = 65535
BAD_COLUMNS = {31, 64, 160, 256, 352, 448}

rng = random.Random(1)
middles = range(16, SIDE, 32)
stars = [(x + rng.uniform(-1, 1), y + rng.uniform(-1, 1)) for x in middles for y in middles]
profile = draw(SIDE, [(x, y, 1) for x, y in stars], SIGMA, lambda x, y: 0)


def on_noisy_sky(share):
    return round(with_photon_noise(1000 + 8000 * share, rng))


def less_a_dark(share):
    return round(round(rng.gauss(50 + 300 * share, 0.5)) - rng.gauss(5, 0.05), 2)


def check(count_of, mark_at, expected):
    """The expected stars have to be listed, and hardly anything else without a flag."""
    counts = [
        [min(count_of(share) + mark_at(x, y), SATURATED) for x, share in enumerate(row)]
        for y, row in enumerate(profile)
    ]
    write_grid("plate", counts)

    rows = rows_of(starcat("plate").stdout)
    missed = unmatched(expected, [center_of(row) for row in rows])
    assert missed == [], missed
    false = unmatched([center_of(row) for row in rows if not row["flags"]], stars)
    assert len(false) <= 1, false


specks = {(x, y) for x in range(SIDE) for y in range(SIDE) if profile[y][x] < 1e-6 and rng.random() < 0.045}
between_lines = [star for star in stars if all(5 < along % 50 < 45 for along in star)]
for count_of in [on_noisy_sky, less_a_dark]:
    for height in [3000, SATURATED]:
        check(count_of, lambda x, y: height * (x in BAD_COLUMNS), stars)
    check(count_of, lambda x, y: SATURATED * ((x, y) in specks), stars)
    check(count_of, lambda x, y: 2000 * (x % 50 == 0 or y % 50 == 0), between_lines)
