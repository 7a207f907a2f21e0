#!/usr/bin/env python3
"""Puts a large made-up plate on several parts of the sky, and then searches its catalogs."""
import math
import random

from harness import draw, expose, flux_of, root_mean_square, rows_of, starcat, write_grid, write_references

SIDE = 1536
SPACING = 24
SIGMA = 1.4
SKY = 900

rng = random.Random(1)


def place_at(camera, x, y):
    ra, dec, scale, turn, mirror = camera
    offset = complex(mirror * (x - (SIDE - 1) / 2), y - (SIDE - 1) / 2)
    spot = offset * complex(math.cos(turn), math.sin(turn)) * math.radians(scale / 3600)
    sine, cosine = math.sin(math.radians(dec)), math.cos(math.radians(dec))
    across = cosine - spot.imag * sine
    return (
        (ra + math.degrees(math.atan2(spot.real, across))) % 360,
        math.degrees(math.atan2(sine + spot.imag * cosine, math.hypot(spot.real, across))),
    )


def arcseconds(place, row):
    ra, dec, other_ra, other_dec = map(math.radians, [*place, float(row["ra"]), float(row["dec"])])
    haversine = math.sin((dec - other_dec) / 2) ** 2 + math.cos(dec) * math.cos(other_dec) * math.sin((ra - other_ra) / 2) ** 2
    return 7200 * math.degrees(math.asin(math.sqrt(haversine)))


def make_catalog(name, camera, stars):
    """Of the references, 30 are misplaced, 300 more give all four, and 1500 have no pixels."""
    references = []
    for at, (x, y, magnitude) in enumerate(stars[:1830]):
        ra, dec = place_at(camera, x + (4 + at if at < 20 else 0), y)
        if 20 <= at < 30:
            ra, dec = rng.uniform(0, 360), rng.uniform(-90, 90)
        pixels = (round(x), round(y)) if at < 330 else (None, None)
        references.append((*pixels, ra, dec, magnitude))
    write_references("known", "x y ra dec magnitude", references)
    run = starcat("plate --references known --saturation 30000")
    with open(name, "w") as file:
        file.write(run.stdout)

    rows = rows_of(run.stdout)
    by_cell = {(float(row["x"]) // SPACING, float(row["y"]) // SPACING): row for row in rows if int(row["area"]) > 5}
    found = [by_cell[x // SPACING, y // SPACING] for x, y, _ in stars]
    misplaced = sum(not row["flags"] for row in found[:30])
    used = sum(not row["flags"] for row in found[30:1830])
    assert f"sky fit from {used} reference stars" in run.stderr and f"({misplaced} misplaced)" in run.stderr, run.stderr
    assert 1500 < used < 1800 and all(row["sets_scale"] == "0" for row in found[:30])
    assert all(0 <= float(row["ra"]) < 360 for row in rows)

    scores = [
        arcseconds(place_at(camera, x, y), row) / float(row["position_error"])
        for (x, y, _), row in zip(stars, found)
        if not row["flags"]
    ]
    ratio = root_mean_square(scores)
    assert 0.85 < ratio < 1.15, (name, ratio)
    return rows


def check_search(catalogs, place, within, limit):
    options = f"--near {place[0]},{place[1]} --within {within}"
    if limit:
        options += f" --brighter-than {limit} --unflagged"
    listed = rows_of(starcat(f"search {' '.join(catalogs)} {options}").stdout)
    expected = [
        {"catalog": name, "distance": arcseconds(place, row), **row}
        for name, rows in catalogs.items()
        for row in rows
        if not limit or (row["magnitude"] and float(row["magnitude"]) < limit and not row["flags"])
    ]
    expected = [row for row in expected if row["distance"] <= within]
    expected.sort(key=lambda row: round(row["distance"], 6))
    assert len(listed) == len(expected) > 0, (options, len(listed), len(expected))
    for got, wanted in zip(listed, expected):
        assert abs(float(got.pop("distance")) - wanted.pop("distance")) < 0.000501 and got == wanted, (got, wanted)


middles = range(SPACING // 2, SIDE, SPACING)
stars = [(x + rng.uniform(-3, 3), y + rng.uniform(-3, 3), rng.uniform(10.8, 15.5)) for x in middles for y in middles]
rng.shuffle(stars)
light = draw(SIDE, [(x, y, flux_of(magnitude)) for x, y, magnitude in stars], SIGMA, lambda x, y: SKY)
write_grid("plate", expose(light, rng))

# Each is an ra, a dec, arcseconds for each pixel, a turn in radians, and -1 if it's mirrored.
cameras = {
    "equator": (0.01, 0, 1.7, 0, 1),
    "wide": (359, 1, 30, 2, -1),
    "north": (200, 89.9, 1, 4, -1),
    "south": (0, -90, 5, 1, 1),
}
catalogs = {name: make_catalog(name, camera, stars) for name, camera in cameras.items()}
for place in [(0, 0), (360, 0.1), (359.9, -0.2), (20, 89.95), (77, 90), (0, -90)]:
    for within, limit in [(400, None), (2000, 13), (500000, None)]:
        check_search(catalogs, place, within, limit)
