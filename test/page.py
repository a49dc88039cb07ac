#!/usr/bin/env python3
"""Runs the built program, and reads its page with a decoder that isn't ours."""
import itertools
import os
import struct
import subprocess
import zlib


def draw(melody, staff_height, width, *options):
    """Returns the page's filtered rows, once its checksums and size are found to be right."""
    command = [os.environ["PROGRAM"], "-s", str(staff_height), "-w", str(width), *options]
    png = subprocess.run(command, input=melody.encode(), stdout=subprocess.PIPE, check=True).stdout
    assert png[:8] == b"\x89PNG\r\n\x1a\n"
    at, chunks = 8, []
    while at < len(png):
        end = at + 8 + int.from_bytes(png[at : at + 4], "big")
        assert zlib.crc32(png[at + 4 : end]) == int.from_bytes(png[end : end + 4], "big")
        chunks.append((png[at + 4 : at + 8], png[at + 8 : end]))
        at = end + 4

    assert (chunks[0][0], chunks[-1][0]) == (b"IHDR", b"IEND")
    found_width, height, depth, color = struct.unpack(">IIBB", chunks[0][1][:10])
    assert (found_width, depth, color) == (width, 8, 0)
    data = zlib.decompress(b"".join(body for name, body in chunks if name == b"IDAT"))
    assert len(data) == height * (width + 1)
    return data


def gray_rows(data, width):
    row = bytes(width)
    for at in range(0, len(data), width + 1):
        assert data[at] == 2
        row = bytes((a + b) % 256 for a, b in zip(row, data[at + 1 : at + 1 + width]))
        yield row


def check_staves(staff_height, space, thickness):
    width = 40 * space
    rows = list(gray_rows(draw(PHRASE * 2, staff_height, width), width))
    assert all(row[0] == row[-1] == 255 for row in rows)
    assert set(rows[0] + rows[-1]) == {255}

    # The first column of each staff has nothing on it but the five lines.
    runs = [(gray, len(list(run))) for gray, run in itertools.groupby(row[space] for row in rows)]
    assert len(runs) % 10 == 1 and len(runs) > 11, runs
    for at in range(1, len(runs), 10):
        assert runs[at : at + 9] == [(0, thickness), (255, space - thickness)] * 4 + [(0, thickness)]


PHRASE = "C4/8 E4 G4 C5 B4/8. A4/16 F#4/4~ | F#4/2 r/8 A5/16 G5 Eb5/4 |\n"

for sizes in [(17, 4, 1), (24, 5, 1), (25, 6, 1), (33, 8, 1), (60, 14, 2)]:
    check_staves(*sizes)

# A songbook of 120,000 notes, and the tallest line at the largest staff and width.
draw(PHRASE * 10_000, 25, 600)
draw("clef bass C0/32 B9 C0 B9~ B9/8", 1000, 16384)

# The same with chord names, and then the most and longest names that one note can have.
draw(PHRASE.replace("C4/8", "[Cmaj7] C4/8").replace("F#4/2", "[D] [D7@2] F#4/2") * 10_000, 25, 600)
draw("clef bass [Ebmaj7(#11)/Bb] C0/32 B9 [Gdim] C0 B9~ [N.C.] B9/8", 1000, 16384)
CROWD = "".join(f"[Ebmaj7(#11)sus4add13/Bb@{1 + half / 2}] " for half in range(112))
draw("time 56/32 " + f"{CROWD} C4/1.. " * 20, 17, 16384)

# Long bars with a long name partway through every note, so that each line ends under one.
LATE = "".join(f"[Ebmaj7(#11)sus4add13/Bb@{beat}.5] G4/8 " for beat in range(1, 100))
for width in [400, 16384]:
    draw("time 99/8 " + LATE * 100, 25, width)

# Bar numbers: six digits over the narrowest bars, and one between the highest note and its name.
draw("time 1/32 " + "B4/32 " * 120_000, 17, 16384, "-n", "1")
draw("clef bass [Ebmaj7(#11)/Bb] B9/32 C0 [Gdim] C0 B9~ [N.C.] B9/8", 1000, 16384, "-n", "1")
