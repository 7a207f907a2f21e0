#!/usr/bin/env python3
"""Checks that --map destroys nothing. The simulated machine can't redirect a stream to a file."""
import os
import pathlib
import tempfile

from harness import starcat

FILES = {
    "plate": "0 0 0 0 0\n0 0 0 0 0\n0 90 99 90 0\n0 0 0 0 0\n0 0 0 0 0\n",
    "mask": "0 0 0 0 0\n" * 5,
    "flat": "1 1 1 1 1\n" * 5,
    "known": "x,y,magnitude\n2,2,12\n",
    "catalog": "An earlier run's rows\n",
    "spare": "An earlier run's map\n",
}
MAP = FILES["plate"].replace("90", "1").replace("99", "1")
REFUSALS = {
    "plate": "the map would replace an input",
    "mask": "the map would replace an input",
    "flat": "the map would replace an input",
    "known": "the map would replace an input",
    "catalog": "the map would replace the catalog",
}


def run_with_inputs(arguments):
    return starcat(f"{arguments} --mask mask --flat flat --references known --radius 2", check=False)


def check(image, target, link):
    """The map may replace a file only if the run has no other use for it."""
    os.chdir(tempfile.mkdtemp(dir=top))
    for name, text in FILES.items():
        pathlib.Path(name).write_text(text)
    if link:
        link(target, "link")
    name = "link" if link else target
    run = run_with_inputs(f"{image} --map {name} >> catalog")
    after = {each: pathlib.Path(each).read_text() for each in FILES}
    if target in REFUSALS:
        assert after == FILES, run
        assert (run.returncode, run.stderr) == (2, f"starcat: {name}: {REFUSALS[target]}\n"), run
    else:
        assert run.returncode == 0 and pathlib.Path(name).read_text() == MAP, run
        assert after["catalog"].startswith(FILES["catalog"] + "id,x,y,"), run


top = os.getcwd()
for image in ["plate", "/dev/stdin < plate", "- < plate", "- <> plate"]:
    for target in FILES:
        for link in [None, os.symlink, os.link]:
            check(image, target, link)

# A device or a pipe is written to and not replaced, so both outputs can go to the same one.
assert run_with_inputs("plate --map /dev/null > /dev/null").returncode == 0
assert run_with_inputs("plate --map /dev/stdout").stdout.startswith(MAP + "id,x,y,")
