#!/usr/bin/env python3
"""Checks that texts which couldn't be written out don't pass for a good run."""
import os
import pathlib
import subprocess

EXAMPLES = pathlib.Path(__file__).resolve().parent.parent / "examples"

reading, writing = os.pipe()
os.close(reading)
command = [os.environ["PROGRAM"], EXAMPLES / "beijing.json", EXAMPLES / "episode.csv"]
ran = subprocess.run(command, stdout=writing, stderr=subprocess.PIPE, encoding="utf-8")
assert ran.returncode == 3, ran
assert ran.stderr.startswith("smog: the output is incomplete: "), ran
