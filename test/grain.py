#!/usr/bin/env python3
"""Runs the built program on plates with and without grain, and compares its errors with the real ones."""
import random
import statistics

from harness import draw, grid_text, nearest_rows, rows_of, starcat, with_photon_noise

SIDE = 512
SPACING = 32
FLUX = 10000
SIGMA = 1.5


def grainy_counts(stars, grain, rng):
    """A sky of 1000 with photon noise, and `grain` counts of noise that's smoothed over 3 x 3 pixels."""
    light = draw(SIDE, [(x, y, FLUX) for x, y in stars], SIGMA, lambda x, y: 1000)
    plain = [[rng.gauss(0, grain) for _ in range(SIDE + 2)] for _ in range(SIDE + 2)]
    return [
        [
            round(with_photon_noise(mean, rng) + sum(sum(line[x : x + 3]) for line in plain[y : y + 3]) / 3)
            for x, mean in enumerate(row)
        ]
        for y, row in enumerate(light)
    ]


def check(grain):
    rng = random.Random(1)
    places = range(SPACING // 2, SIDE, SPACING)
    stars = [(x + rng.random(), y + rng.random()) for y in places for x in places]
    run = starcat("-", input=grid_text(grainy_counts(stars, grain, rng)))
    found = nearest_rows(stars, rows_of(run.stdout))
    assert not any(row["flags"] for row in found)

    truths = {"x": [x for x, _ in stars], "y": [y for _, y in stars], "flux": [FLUX] * len(stars)}
    for name, truth in truths.items():
        scatter = statistics.stdev(float(row[name]) - true for row, true in zip(found, truth))
        stated = statistics.mean(float(row[f"{name}_error"]) for row in found)
        assert 0.85 < scatter / stated < 1.15, (grain, name, scatter, stated)


check(grain=0)
check(grain=30)
