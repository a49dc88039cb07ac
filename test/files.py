#!/usr/bin/env python3
"""Runs the built program from a shell, whose redirections a simulated machine doesn't have."""
import pathlib
import subprocess
import tempfile

MELODY = b"C4 D4 E4\n"
REFUSAL = b"leadsheet: the page would overwrite the melody\n"


def run(arguments):
    """Returns the exit code and the message, once the melody is found to be unharmed."""
    with tempfile.TemporaryDirectory() as name:
        folder = pathlib.Path(name)
        (folder / "song").write_bytes(MELODY)
        done = subprocess.run(f'"$PROGRAM" {arguments}', shell=True, cwd=folder, capture_output=True)
        assert (folder / "song").read_bytes() == MELODY, f"the melody was lost: {arguments}"
        return done.returncode, done.stderr


assert run("-o song < song") == (2, REFUSAL)
