#!/usr/bin/env python3
"""Runs the built program on plates that have a blank frame, with --padding, with a mask and with neither."""
import csv
import math
import os
import pathlib
import random
import subprocess

FLUX = 10000
SIGMA = 1.5


def write_grid(name, rows):
    with open(name, "w") as file:
        file.writelines(" ".join(map(str, row)) + "\n" for row in rows)


def run(options):
    """Returns the catalog, the messages and the source map."""
    command = [os.environ["PROGRAM"], "plate", "--map", "map", *options.split()]
    done = subprocess.run(command, capture_output=True, text=True, check=True)
    return done.stdout, done.stderr, pathlib.Path("map").read_text()


def check(side, frame):
    rng = random.Random(1)
    places = [frame + 8 + step * (side - 2 * frame - 18) / 9 for step in range(10)]
    stars = [(x + rng.random(), y + rng.random()) for y in places for x in places]
    light = [[1000.0] * side for _ in range(side)]
    for star_x, star_y in stars:
        for y in range(int(star_y) - 9, int(star_y) + 10):
            for x in range(int(star_x) - 9, int(star_x) + 10):
                sigmas = math.hypot(x - star_x, y - star_y) / SIGMA
                light[y][x] += FLUX / (math.tau * SIGMA**2) * math.exp(-(sigmas**2) / 2)

    inside = range(frame, side - frame)
    counts = [
        [round(rng.gauss(mean, mean**0.5)) if x in inside and y in inside else 0 for x, mean in enumerate(row)]
        for y, row in enumerate(light)
    ]
    write_grid("plate", counts)
    write_grid("mask", ([int(count == 0) for count in row] for row in counts))

    _, warning, _ = run("")
    assert warning == "starcat: the border is flat at 0; if that's padding, pass --padding 0\n", warning

    catalog, messages, source_map = run("--padding 0")
    assert messages == "", messages
    assert (catalog, messages, source_map) == run("--mask mask")
    found = [(float(row["x"]), float(row["y"])) for row in csv.DictReader(catalog.splitlines())]
    missed = [star for star in stars if all(math.dist(star, place) > 1 for place in found)]
    assert missed == [], missed


check(side=512, frame=40)
check(side=2048, frame=500)
