#!/usr/bin/env python3
"""Runs README.md's examples, which have to print just what it shows."""
import os
import pathlib
import re
import shutil

from harness import starcat

project = pathlib.Path(__file__).resolve().parent.parent
shutil.copytree(project / "example", "example")
os.mkdir("tmp")

readme = (project / "README.md").read_text()
examples = re.findall(r"```sh\ntmp/starcat (.*)\n```\n```text\n([^`]*)```", readme)
assert len(examples) == readme.count("```sh") > 0
for arguments, shown in examples:
    run = starcat(arguments)
    assert run.stderr + run.stdout == shown, run
