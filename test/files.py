#!/usr/bin/env python3
"""Runs the built program from a shell, whose redirections a simulated machine doesn't have."""
import os
import pathlib
import subprocess
import tempfile

MELODY = b"C4 D4 E4\n"
REFUSAL = b"leadsheet: the page would overwrite the melody\n"


def run(arguments):
    """Returns the exit code and the message, once the melody is found to be unharmed."""
    with tempfile.TemporaryDirectory() as name:
        folder = pathlib.Path(name)
        (folder / "song").write_bytes(MELODY)
        (folder / "copy").write_bytes(MELODY)
        (folder / "soft").symlink_to("song")
        (folder / "loop").symlink_to("loop")
        os.link(folder / "song", folder / "hard")
        done = subprocess.run(f'"$PROGRAM" {arguments}', shell=True, cwd=folder, capture_output=True)
        assert (folder / "song").read_bytes() == MELODY, f"the melody was lost: {arguments}"
        return done.returncode, done.stderr


NAMES = ["song", '"$PWD/song"', "soft", "hard"]
SOURCES = [way + name for way in ["", "< ", "/dev/stdin < "] for name in NAMES]

# However the melody is given, the page can go anywhere but to one of that file's names.
for source in SOURCES:
    for out in NAMES:
        assert run(f"{source} -o {out}") == (2, REFUSAL), (source, out)
    for out in ["new", "copy", "/dev/stdout", "/dev/null"]:
        assert run(f"{source} -o {out}") == (0, b""), (source, out)

# A page that can't be saved is reported as that, whatever the cause. The last source is a pipe.
for source in ["song", "< song", "<<END\nC4\nEND"]:
    for out in ["x" * 300, "loop", "loop/page", "song/page", "nowhere/page", ".", "/dev/full"]:
        code, message = run(f"-o {out} {source}")
        assert code == 3 and b"couldn't write the page" in message, (source, out[:20], code)
