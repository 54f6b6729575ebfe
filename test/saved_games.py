#!/usr/bin/env python3
"""Runs the built program on real files, for what the simulated machine can't show."""
import os
import pathlib
import subprocess
import tempfile

PROGRAM = os.environ["PROGRAM"]


def check_refused(file):
    run = subprocess.run(
        [PROGRAM, "--save", file], input="w\n", capture_output=True, text=True, timeout=30
    )
    assert (run.returncode, run.stdout) == (1, "") and str(file) in run.stderr, run


def check_odd_files(folder):
    os.mkfifo(folder / "pipe")
    huge = "bowl 1\n" + "." * 10_000_000 + "\n"
    (folder / "huge").write_text(huge)
    for name in ["", "pipe", "huge", "nowhere/game"]:
        check_refused(folder / name)
    assert (folder / "huge").read_text() == huge


with tempfile.TemporaryDirectory() as scratch:
    check_odd_files(pathlib.Path(scratch))
