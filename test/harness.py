"""What the scripts share: drawing a plate, writing its files and running the built program."""
import csv
import math
import pathlib
import statistics
import subprocess

ZERO_POINT = 25


def flux_of(magnitude):
    return 10 ** (0.4 * (ZERO_POINT - magnitude))


def draw(side, stars, sigma, sky_at):
    """The mean light of each pixel of a square plate. Each star is an x, a y and a flux."""
    light = [[sky_at(x, y) for x in range(side)] for y in range(side)]
    reach = math.ceil(6 * sigma)

    def around(center):
        return range(max(int(center) - reach, 0), min(int(center) + reach + 1, side))

    for star_x, star_y, flux in stars:
        peak = flux / (math.tau * sigma**2)
        for y in around(star_y):
            for x in around(star_x):
                light[y][x] += peak * math.exp(-((math.hypot(x - star_x, y - star_y) / sigma) ** 2) / 2)
    return light


def with_photon_noise(mean, rng):
    return rng.gauss(mean, mean**0.5)


def expose(light, rng):
    """The whole counts that a plate records of that light."""
    return [[round(with_photon_noise(mean, rng)) for mean in row] for row in light]


def grid_text(rows):
    return "".join(" ".join(map(str, row)) + "\n" for row in rows)


def write_grid(name, rows):
    pathlib.Path(name).write_text(grid_text(rows))


def write_references(name, columns, rows):
    """A cell that's None is left empty."""
    with open(name, "w") as file:
        csv.writer(file).writerows([columns.split(), *rows])


def starcat(arguments, input=None, check=True):
    """Runs the program by the shell. With `check`, it has to succeed."""
    command = f'"$PROGRAM" {arguments}'
    run = subprocess.run(command, shell=True, input=input, text=True, capture_output=True)
    assert run.returncode == 0 or not check, (arguments, run.returncode, run.stderr)
    return run


def rows_of(catalog):
    return list(csv.DictReader(catalog.splitlines()))


def center_of(row):
    return float(row["x"]), float(row["y"])


def nearest_rows(places, rows):
    by_center = {center_of(row): row for row in rows}
    return [by_center[min(by_center, key=lambda center: math.dist(place, center))] for place in places]


def unmatched(places, others):
    """The places that are over a pixel from all of the others."""
    return [place for place in places if all(math.dist(place, other) > 1 for other in others)]


def root_mean_square(values):
    return statistics.fmean(value**2 for value in values) ** 0.5
