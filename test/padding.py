#!/usr/bin/env python3
"""Runs the built program on plates that have a blank frame, with --padding, with a mask and with neither."""
import pathlib
import random

from harness import center_of, draw, rows_of, starcat, unmatched, with_photon_noise, write_grid

FLUX = 10000
SIGMA = 1.5


def run(options):
    """Returns the catalog, the messages and the source map."""
    done = starcat(f"plate --map map {options}")
    return done.stdout, done.stderr, pathlib.Path("map").read_text()


def check(side, frame):
    rng = random.Random(1)
    places = [frame + 8 + step * (side - 2 * frame - 18) / 9 for step in range(10)]
    stars = [(x + rng.random(), y + rng.random()) for y in places for x in places]
    light = draw(side, [(x, y, FLUX) for x, y in stars], SIGMA, lambda x, y: 1000)
    inside = range(frame, side - frame)
    counts = [
        [round(with_photon_noise(mean, rng)) if x in inside and y in inside else 0 for x, mean in enumerate(row)]
        for y, row in enumerate(light)
    ]
    write_grid("plate", counts)
    write_grid("mask", ([int(count == 0) for count in row] for row in counts))

    _, warning, _ = run("")
    assert warning == "starcat: the border is flat at 0; if that's padding, pass --padding 0\n", warning

    catalog, messages, source_map = run("--padding 0")
    assert messages == "", messages
    assert (catalog, messages, source_map) == run("--mask mask")
    missed = unmatched(stars, [center_of(row) for row in rows_of(catalog)])
    assert missed == [], missed


check(side=512, frame=40)
check(side=2048, frame=500)
