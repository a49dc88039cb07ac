# leadsheet

Draws a melody as a grayscale PNG that stays crisp on a small screen. It uses no font: symbols are its own ellipses, strokes and curves, and staff lines, stems, beams and ties are fitted to the pixel grid.

    stet build -o tmp/leadsheet
    tmp/leadsheet examples/greensleeves.txt --staff-height 25 --width 600 --out tmp/song.png
    echo 'key G time 3/4 D4/4 | G4/4. A4/8 B4/4~ | B4/2' | tmp/leadsheet > tmp/tune.png

Give it your screen's real width, and show the page unscaled. examples/sampler.txt shows most of what it can draw.

| Option | Meaning |
|-|-|
| `-s`, `--staff-height` | The pixels that the five lines may take, from 17 to 1000, and 25 by default. It's rounded down to put the lines whole pixels apart: 17, 21, 25, 29, 33 and so on. |
| `-w`, `--width` | The page's width, up to 16384, and 600 by default. The page is as tall as the melody needs. |
| `-o`, `--out` | Where to save the page, in place of standard output. |

It exits with 1 if the melody has a mistake or can't fit the width, 2 for a wrong option or an unreadable file, and 3 if the page can't be saved. A song takes about 10 ms, and a million notes take about 4 s and 250 MB.

## Writing a melody

| Write | For |
|-|-|
| `C4`, `F#5`, `Bb3`, `G##4`, `Ebb4` | A pitch, from octave 0 to 9, where `C4` is middle C. **Write the pitch that sounds:** F sharp is `F#4` even in G major. Accidentals are worked out for you. |
| `r` | A rest. |
| `C4/8`, `r/2.`, `D4/4..` | A duration of 1, 2, 4, 8, 16 or 32, with up to two dots. Without one, a note repeats the last duration, dots included, starting from a quarter. |
| `C4/2~ C4/8` | A tie. A note can't run past the end of its bar, so tie it over. |
| `\|` | A bar line. Bars end by themselves, so this only checks your count. An early first one makes a pickup, and the last bar may be short. |
| `clef bass`, `key F#m`, `time 6/8` | Settings, before the first note. The defaults are `treble`, `C` and `4/4`. |
| `# words` | A comment, to the end of the line. |

## How it stays crisp
- **Beams.** A white wedge opens where a slanted beam pulls away from a staff line. So each bar of a beam either touches a line all the way along, or stays a quarter of a space clear of it. The beam is moved or flattened as little as that takes.
- **Ties.** A tie bends inside one space and never crosses a staff line. Its tips go over the noteheads where there's room, and otherwise beside them. One that's split between lines bends the same way on both.
- **Noteheads** never move up or down to make room for either.

## What's proved
These are proved of the places and sizes that are chosen. Turning those into pixels is only tested.
- The staff is the largest with whole-pixel spacing that fits the height you gave.
- Each line's or space's position is exactly in its middle, with no rounding. Putting each note at the right position is only tested.
- In every column, the white between a beam and a staff line is either nothing, or at least a pixel and a quarter of a space. That beams still follow the melody, with stems of an ordinary length, is only tested.
- The end that's chosen for a beamed stem is wholly inside the outermost bar, in the stem's first column.
- A tie shares no row with a staff line, and its crown has a white row on both sides. There's also a white row or column between it and the two boxes that it's fitted between. That those boxes keep it off the noteheads is only tested.

## What's only tested
- On pages of made-up melodies, pixel by pixel: staff lines are solid and even, stems meet their noteheads and beams, beams leave no slivers, ties and beams touch no symbol, symbols stay apart, and the margins are white.
- On those pages, and on narrow ones that are full of ties: each tie, and each half of a split one, bends away from its first note's stem, stops short of a stem on its own side, and touches no symbol, stem or beam.
- A separate sight-reader gets every pitch, duration and tie back from the symbols and lines on those pages.
- Reading the text, grouping beams, wrapping lines, and saving a page whole or not at all. The PNG is read back by a plain decoder, and by Python's zlib.

That nothing is cut off at the page's edge is also checked at run time, for every shape that's painted.
