#!/usr/bin/env python3
"""Checks that --map destroys nothing. The simulated machine can't redirect a stream to a file."""
import pathlib
import subprocess

PLATE = "0 0 0 0 0\n0 90 99 90 0\n0 0 0 0 0\n"


def shell(command):
    return subprocess.run(command, shell=True, text=True, capture_output=True)


plate = pathlib.Path("plate")
plate.write_text(PLATE)
run = shell('"$PROGRAM" - --map plate < plate')
assert plate.read_text() == PLATE
assert (run.returncode, run.stderr) == (2, "starcat: plate: the map would replace an input\n"), run
