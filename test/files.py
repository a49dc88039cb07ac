#!/usr/bin/env python3
"""Runs the built program from a shell, whose redirections a simulated machine doesn't have."""
import os
import pathlib
import subprocess
import tempfile

MELODY = b"# Title\nC4 D4 E4\n"
REFUSAL = b"leadsheet: the page would overwrite the melody\n"


def run(command):
    """Returns the exit code and the message, once the melody and its copy are found unharmed."""
    with tempfile.TemporaryDirectory() as name:
        folder = pathlib.Path(name)
        (folder / "song").write_bytes(MELODY)
        (folder / "copy").write_bytes(MELODY)
        (folder / "page").write_bytes(b"\x89PNG\r\n\x1a\n and so on")
        (folder / "empty").touch()
        (folder / "soft").symlink_to("song")
        (folder / "loop").symlink_to("loop")
        os.link(folder / "song", folder / "hard")
        os.mkfifo(folder / "pipe")
        script = f'leadsheet() {{ "$PROGRAM" "$@"; }}\n{command}'
        done = subprocess.run(script, shell=True, cwd=folder, capture_output=True, timeout=60)
        for kept in ["song", "hard", "copy"]:
            assert (folder / kept).read_bytes() == MELODY, f"the melody was lost: {command}"
        return done.returncode, done.stderr


def not_a_page(name):
    return f"leadsheet: won't overwrite \"{name}\", which isn't a PNG\n".encode()


NAMES = ["song", '"$PWD/song"', "soft", "hard"]

# The program can tell which file the melody came from in the first ways, but not in the others.
OPEN_WAYS = ["leadsheet {0} -o {1}", "leadsheet -o {1} < {0}", "leadsheet /dev/stdin -o {1} < {0}"]
BLIND_WAYS = [
    "cat {0} | leadsheet -o {1}",
    "{{ read title; leadsheet -o {1}; }} < {0}",
    "leadsheet -o {1} <> {0}",
    "cat {0} > pipe & leadsheet pipe -o {1}",
    "cp {0} other; leadsheet other -o {1}",
]

# However the melody is given, the page can go anywhere but over a melody.
for way in OPEN_WAYS + BLIND_WAYS:
    for source in NAMES:
        for out in NAMES:
            code, message = run(way.format(source, out))
            assert code == 2, (way, source, out)
            assert message == REFUSAL if way in OPEN_WAYS else b"won't overwrite" in message, message
        assert run(way.format(source, "copy")) == (2, not_a_page("copy")), (way, source)
        for out in ["new", "page", "empty", "/dev/stdout", "/dev/null"]:
            assert run(way.format(source, out)) == (0, b""), (way, source, out)

# A stream is judged by the file that it leads to.
for out in ["/dev/stdout 1<> song", "/dev/stdout >> song", "/dev/fd/3 3<> song"]:
    assert run(f"cat song | leadsheet -o {out}") == (2, not_a_page(out.split()[0])), out
for out in ["/dev/stdout > new", "/dev/stdout >> page", "/dev/fd/3 3> new"]:
    assert run(f"leadsheet song -o {out}") == (0, b""), out
assert run("cat pipe > new & leadsheet song -o pipe && wait && leadsheet song | cmp - new") == (0, b"")

# A page that can't be saved is reported as that, whatever the cause. The last source is a pipe.
for source in ["song", "< song", "<<END\nC4\nEND"]:
    for out in ["x" * 300, "loop", "loop/page", "song/page", "nowhere/page", ".", "/dev/full"]:
        code, message = run(f"leadsheet -o {out} {source}")
        assert code == 3 and b"couldn't write the page" in message, (source, out[:20], code)
