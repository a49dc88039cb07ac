# leadsheet

Draws a melody and its chord names as a grayscale PNG that stays crisp on a small screen. It uses no font: symbols are its own ellipses, strokes and curves, and staff lines, stems, beams and ties are fitted to the pixel grid.

    stet build -o tmp/leadsheet
    tmp/leadsheet examples/greensleeves.txt --staff-height 25 --width 600 --out tmp/song.png
    echo 'key G time 3/4 D4/4 | G4/4. A4/8 B4/4~ | B4/2' | tmp/leadsheet > tmp/tune.png

Give it your screen's real width, and show the page unscaled. examples/sampler.txt and examples/chords.txt show most of what it can draw.

| Option | Meaning |
|-|-|
| `-s`, `--staff-height` | The pixels that the five lines may take, from 17 to 1000, and 25 by default. It's rounded down to put the lines whole pixels apart: 17, 21, 25, 29, 33 and so on. Use 21 or more for a melody with many accidentals, since at 17 the staff lines hide parts of them. |
| `-w`, `--width` | The page's width, up to 16384, and 600 by default. The page is as tall as the melody needs. |
| `-n`, `--number-every` | Numbers bar 1 and every Nth bar after it, for N from 1 to 99, so `-n 4` gives 1, 5, 9 and so on. A pickup isn't counted. Without this, there are no numbers. |
| `-o`, `--out` | Where to save the page, in place of standard output. It won't overwrite an ordinary file unless that's empty or begins as a PNG does, and it leaves alone one that it can't read. **The shell's own `>` and `>>` aren't protected:** `leadsheet song > song` destroys the melody. |

It exits with 1 if the melody has a mistake or can't fit the width, 2 for a wrong option, an unreadable melody or a file that it won't overwrite, and 3 if the page can't be saved or the file in its place can't be read. A song takes about 10 ms, and a million notes take about 4 s and 300 MB, or 5 s and 400 MB with a name on every third. Numbering every bar takes about half as long again.

## Writing a melody

| Write | For |
|-|-|
| `C4`, `F#5`, `Bb3`, `G##4`, `Ebb4` | A pitch, from octave 0 to 9, where `C4` is middle C. **Write the pitch that sounds:** F sharp is `F#4` even in G major. Accidentals are worked out for you. One lasts to the end of its bar, and isn't repeated after a line break. |
| `r` | A rest. |
| `C4/8`, `r/2.`, `D4/4..` | A duration of 1, 2, 4, 8, 16 or 32, with up to two dots. Without one, a note repeats the last duration, dots included, starting from a quarter. |
| `C4/2~ C4/8` | A tie. A note can't run past the end of its bar, so tie it over. |
| `\|` | A bar line. Bars end by themselves, so this only checks your count. An early first one makes a pickup, and the last bar may be short. Two on the same line of text need at least one note or rest between them, and no more than one bar. |
| `[Em] E4`, `[D7/F#] r`, `[N.C.] C4` | A chord name of up to 24 characters, which starts with the next note or rest, even a tied-over one. It's `N.C.`, or a root from A to G with perhaps `#` or `b`, then any run of `m`, `maj`, `dim`, `aug`, `sus`, `add`, `6/9`, digits, `#`, `b`, `+` and round brackets, and then perhaps `/` and a bass note. |
| `[C] [G7@3] G4/1` | A name that starts on a whole or half beat of the bar, such as `@3` or `@2.5`, while the next note or rest lasts. Beats count the time signature's lower number, so 6/8 has six, and a pickup has its bar's last ones. Each name has to start later than the one before. |
| `clef bass`, `key F#m`, `time 6/8` | Settings, before the first note. The defaults are `treble`, `C` and `4/4`. |
| `# words` | A comment, to the end of the line. But one can't begin like `#F4` or `##F4`, with a letter from A to G and a digit, since that's taken for a misplaced sharp. `#Chorus` and `# F4` are comments. |

Bar lines don't catch every wrong count. There's no warning for:
- A bar that's too long by whole bars, or a last bar that's too long by any amount, unless it has a bar line on each side on the same line of text. `C4/1 | D4 E4 F4 G4`, with its `/4` forgotten, is drawn as five bars. To have every bar checked, begin and end each line of text with `|`.
- An empty bar whose two bar lines are on different lines of text. They count as one, so write a rest for a silent bar.
- A first or last bar that's too short. A note that's left out of the first makes it a pickup, and every bar number one lower.
- Wrong durations that still add up to a bar.

## How it stays crisp
- **Beams.** A white wedge opens where a slanted beam pulls away from a staff line. So each bar of a beam either touches a line all the way along, or stays a quarter of a space clear of it. The beam is moved or flattened as little as that takes.
- **Ties.** A tie bends inside one space and never crosses a staff line. Its tips go over the noteheads where there's room, and otherwise beside them. One that's split between lines bends the same way on both. Staff, ledger and bar lines aren't symbols, so a tie may cross a bar line, and at 17 pixels its tips may rest against a line.
- **Noteheads** never move up or down to make room for either.
- **Chord names** have level and upright strokes on whole pixels, and real sharps and flats. A line's names share a baseline just clear of the music. One may reach over later notes, which are only spread where it needs more room than that.
- **Bar numbers** have the same strokes, at a smaller size where the staff allows. Each stands a space over the staff at its bar line, or higher if music is in the way, and chord names rise over it. Bars are only widened where numbers would come within a space of each other, or run past the end of the staff.

## What's proved
These hold for every melody, staff and width that gives a page. They're about the places and sizes that are chosen, and start from the melody as it was read. So these jobs are only tested:
- Reading the text, which includes finding the pickup, the end of each bar, and the note and beat of each name.
- Turning places into pixels, with the right shape for each symbol, and drawing the clef, the signatures, flags, and staff, ledger and bar lines.
- Never refusing a melody that fits.

A rule marked † is proved of the step that places the thing. That the finished page keeps it is only tested.
- **The staff** is the largest with whole-pixel spacing that fits the height you gave. A note's height is exactly the middle of its line or space, with no rounding.
- **Pitches.** Each note reads as its pitch, given the clef, the key and the earlier accidentals in its bar, which may be on the line above. That's so whether or not you carry accidentals into other octaves. A note that's tied over has the same pitch, and no accidental.
- **Wrapping.** The page has all of the melody's accidentals, noteheads, rests and dots, and no others, in order and each at its height. They're inside the margins, with a white column between each and the next. Keeping flags, stems and ledger lines out of their way is only tested.
- **Stems.** Every half or black notehead has one stem, and there are no others. It starts at the notehead's side, within a quarter of a space of its middle, and reaches at least two spaces from there. Which way it points is only tested.
- **Beams.** No beam leaves a sliver against a staff line: any white between them is at least a quarter of a space, and at least one pixel. Each beamed stem ends inside its beam.† Which notes are beamed, how far second and third bars run, and the slant are only tested.
- **Ties.** Every tie, and each half of a split one, is at least two spaces wide less a pixel, and is tall enough to bend. It never crosses a staff line, and there's white between its crown and those lines. That every tie is drawn, reaches its notes, touches no symbol and bends the right way is only tested.
- **Chord names.** The page has all of the melody's names, and no others, in order. Each starts while its note or rest lasts, and later than the one before. It has at least a space of white over the staff, and half a space over the music beneath it.† That it's over its note, and not far ahead of its beat, is checked at run time. That it isn't far behind its beat, and is no higher than it has to be, is only tested.
- **Bar numbers.** The page has the numbers of bar 1 and every Nth bar after it, in order, and no others. Without the option it has none. Each is the true count of its bar, leaving out a pickup. It's at least a space above the staff, with half a space of white between it and the music.† A name that's less than two spaces to either side is at least half a space above it.† That a number stands where its bar opens, on the right line of music and no higher than it has to be, is only tested. Its room is checked at run time.

**Saving.** No file is saved but the one that `--out` names. If that's an ordinary file that isn't empty when it's checked, just after the melody is read, it's only replaced if it begins as a PNG does. The exit codes, and that old pages, empty files, devices and pipes are written, are only tested.

## What's only tested
The made-up melodies have pickups, and any key and time signature. Their staves are up to 95 pixels tall, and some of their pages are narrow and full of ties, chord names or bar numbers.
- On those pages, pixel by pixel: staff lines are solid and even, stems meet the ink of their noteheads and beams, beams leave no slivers, ties and beams touch no symbol, symbols stay apart, and the margins are white. The saved file has all of those parts and nothing else.
- On the same pages: each tie, and each half of a split one, bends away from its first note's stem, and stops short of a stem on its own side. Stems point the right way, beams follow the beats, dots are in their spaces, and a line ends at a bar line if it has one.
- A separate sight-reader gets every pitch, duration, tie and bar line back from the symbols and lines on those pages, and the time signature too.
- Chord names are read back from the pixels of those pages. Each is over its note, or roughly in proportion under a held one, and ends before its bar line. Where a line ends inside a bar, its last note's room runs to the end of the staff. Their baseline is as low as it may be, no line ends early, and the width that's asked for is just enough, and no more than the best way of breaking the lines would need.
- Bar numbers are read back from the pixels of those pages, and of a melody of 1,100 of the narrowest bars. Each matches a count of the bar lines that are drawn, starts where its bar opens, has white all around, and is as low as it may be. A single digit moves no note.
- At 22 sizes, the characters of names and of numbers all differ, keep their holes open and have white between them.
- Every run of up to seven half notes, whole rests, bar lines and line ends is accepted or refused as a plain count of its beats says. A sharp that's moved in front of any note of a made-up melody is refused.
- By examples: that notes are only spread where names or numbers need it, reading the text, the places of rests, flags and stubs, saving a page whole or not at all, and sparing the melody however the shell passes it in. The PNG is read back by a plain decoder, and by Python's zlib.
- What each symbol looks like. Eleven pages have to match the pictures in src/golden, which were checked by eye. The nine without numbers were drawn before there were any, and six of those before there were names.

## What's checked at run time
- Nothing that's painted is cut off at the page's edge.
- The search for room for chord names isn't proved, so its answer is checked on every line. Each name begins at its notehead or rest, or where a note would stand in the bar of a centered rest. One that starts later begins inside that note's room, and at least three quarters as far through it as its beat is. It's a space or more after the name before, and ends before its bar line and the margin. Each character fills just the box that was left for it.
- The room for bar numbers is checked on every line too. Each is a space or more after the one before, and ends before the staff does.
- Each glyph is from a staff line's thickness to four spaces wide, and only eighths and shorter notes are beamed. The proofs rely on both.
