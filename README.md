# leadsheet

leadsheet is for reading a melody from a small screen, such as a tablet on a piano, where scaled notation turns muddy. You give it the notes and chord names as text, and it draws them as a grayscale PNG that's wrapped to the screen's width. It uses no font. Its symbols are its own ellipses, strokes and curves, and it fits staff lines, stems, beams and ties to the pixel grid.

## Drawing a page
Run these commands in this folder. They build the program, write four bars with a pickup and chord names, and draw them in tmp/song.png with a number on every bar.

    stet build -o tmp/leadsheet
    echo 'key G time 3/4 D4/4 |
    | [G] G4/2 B4/8 G4 | [Em] B4/2 A4/4 |
    | [C] [D7@3] E4/2. | [G] G4/2 |' > tmp/song.txt
    tmp/leadsheet tmp/song.txt --staff-height 25 --width 600 --number-every 1 --out tmp/song.png

Give it your screen's real width, and show the page unscaled. If you name no files, it reads the melody from standard input and writes the page to standard output. examples/greensleeves.txt is a whole song, and examples/sampler.txt and examples/chords.txt show most of what it can draw.

| Option | Meaning |
|-|-|
| `-s`, `--staff-height` | This is how many pixels the five lines may take, from 17 to 1000, and 25 by default. It's rounded down to put the lines whole pixels apart: 17, 21, 25, 29, 33 and so on. Use 21 or more for a melody with many accidentals, since at 17 the staff lines hide parts of them. |
| `-w`, `--width` | This is the page's width in pixels, up to 16384, and 600 by default. The page is as tall as the melody needs. |
| `-n`, `--number-every` | This numbers bar 1 and every Nth bar after it, for N from 1 to 99, so `-n 4` gives 1, 5, 9 and so on. A pickup isn't counted. Without this, there are no numbers. |
| `-o`, `--out` | This saves the page in a file, in place of standard output. It won't overwrite an ordinary file unless that's empty or begins as a PNG does, and it leaves alone one that it can't read. **The shell's own `>` and `>>` aren't protected:** `leadsheet song > song` destroys the melody. |

It exits with 1 if the melody has a mistake or can't fit the width. It exits with 2 for a wrong option, an unreadable melody or a file that it won't overwrite, and with 3 if the page can't be saved or the file in its place can't be read.

A song takes about 10 ms. A million notes take about 4 s and 300 MB, or 5 s and 400 MB with a name on every third. Numbering every bar takes about half as long again.

## Writing a melody
A melody is plain text, with spaces or line breaks between its words.

| Write | For |
|-|-|
| `C4`, `F#5`, `Bb3`, `G##4`, `Ebb4` | A pitch, from octave 0 to 9, where `C4` is middle C. **Write the pitch that sounds:** F sharp is `F#4` even in G major. Accidentals are worked out for you. One lasts to the end of its bar, and isn't repeated after a line break. |
| `r` | A rest. |
| `C4/8`, `r/2.`, `D4/4..` | A duration of 1, 2, 4, 8, 16 or 32, with up to two dots. Without one, a note repeats the last duration, dots included, starting from a quarter. |
| `C4/2~ C4/8` | A tie. A note can't run past the end of its bar, so tie it over. |
| `\|` | A bar line. Bars end by themselves, so this only checks your count. An early first one makes a pickup, and the last bar may be short. Two on the same line of text need at least one note or rest between them, and no more than one bar. |
| `[Em] E4`, `[D7/F#] r`, `[N.C.] C4` | A chord name of up to 24 characters, which starts with the next note or rest, even a tied-over one. It's `N.C.`, or a root from A to G with perhaps `#` or `b`, then any run of `m`, `maj`, `dim`, `aug`, `sus`, `add`, `6/9`, digits, `#`, `b`, `+` and round brackets, and then perhaps `/` and a bass note. |
| `[C] [G7@3] G4/1` | A name that starts on a whole or half beat of the bar, such as `@3` or `@2.5`, while the next note or rest lasts. Beats count the time signature's lower number, so 6/8 has six, and a pickup has its bar's last ones. Each name has to start later than the one before. |
| `clef bass`, `key F#m`, `time 6/8` | Settings, before the first note. The defaults are `treble`, `C` and `4/4`. |
| `# words` | A comment, to the end of the line. But one can't begin like `#F4` or `##F4`, with a letter from A to G and a digit, since that's taken for a misplaced sharp. `#Chorus` and `# F4` are comments. |

Bar lines don't catch every wrong count. There's no warning for:
- A bar that's too long by whole bars, or a last bar that's too long by any amount, unless it has a bar line on each side on the same line of text. `C4/1 | D4 E4 F4 G4`, with its `/4` forgotten, is drawn as five bars. To have every bar checked, begin and end each line of text with `|`.
- An empty bar whose two bar lines are on different lines of text. They count as one, so write a rest for a silent bar.
- A first or last bar that's too short. A note that's left out of the first makes it a pickup, and every bar number one lower.
- Wrong durations that still add up to a bar.

## How it stays crisp
- **Beams.** A white wedge opens where a slanted beam pulls away from a staff line. So each bar of a beam either touches a line all the way along, or stays a quarter of a space clear of it. The beam is moved or flattened as little as that takes.
- **Ties.** A tie bends inside one space and never crosses a staff line. Its tips go over the noteheads where there's room, and otherwise beside them. One that's split between lines bends the same way on both. Staff, ledger and bar lines aren't symbols, so a tie may cross a bar line, and at 17 pixels its tips may rest against a line.
- **Noteheads** never move up or down to make room for either.
- **Chord names** have level and upright strokes on whole pixels, and real sharps and flats. A line's names share a baseline just clear of the music. One may reach over later notes, which are only spread where it needs more room than that.
- **Bar numbers** have the same strokes, at a smaller size where the staff allows. Each stands a space over the staff at its bar line, or higher if music is in the way, and chord names rise over it. Bars are only widened where numbers would come within a space of each other, or run past the end of the staff.

## What's proved, and what's only tested
Each topic below says how sure its rules are, in up to three ways.
- A rule that's **proved** holds for every melody, staff and width that gives a page. The proofs start from the melody as it was read, and they're about the places and sizes that are chosen, not the pixels.
- A rule that's **checked at run time** is tested whenever a page is drawn, and the program stops if it's broken.
- A rule that's **only tested** has held on examples, or on made-up melodies. Those have pickups, any key and time signature, and staves up to 95 pixels tall. Some of their pages are narrow and full of ties, chord names or bar numbers.

`stet prove --thorough` runs the proofs, and `stet test --thorough --scripts` runs the tests.

### Reading the text
- **Proved:** A note that's tied over has the same pitch as the note before. Each chord name starts while its note or rest lasts, and later than the one before.
- **Only tested:** The text is read as described above, which includes finding the pickup, the end of each bar, and the note and beat of each name. Every run of up to seven half notes, whole rests, bar lines and line ends is accepted or refused as a plain count of its beats says. A sharp that's moved in front of any note is refused.

### The staff
- **Proved:** The staff is the largest with whole-pixel spacing that fits the height you gave. A note's height is exactly the middle of its line or space, with no rounding.
- **Only tested:** Staff lines are solid and even. The clef, the signatures, ledger lines and bar lines are drawn where they belong.

### Pitches and durations
- **Proved:** Each note reads as its pitch, given the clef, the key and the earlier accidentals in its bar, which may be on the line above. That's so whether or not you carry accidentals into other octaves. A note that's tied over has no accidental.
- **Only tested:** A separate sight-reader gets every pitch, duration, tie and bar line back from the page's symbols and lines, and the time signature too. Dots are in their spaces, and rests and flags are in their places.

### Wrapping
- **Proved:** The page has all of the melody's accidentals, noteheads, rests and dots, and no others, in order and each at its height. They're inside the margins, with a white column between each and the next. The step that chooses where a line ends always finds a place, if the line's first note fits alone, at the width that the program measures for it with its names and its number.
- **Checked at run time:** Nothing that's painted is cut off at the page's edge. Each symbol is from a staff line's thickness to four spaces wide, which the proofs rely on.
- **Only tested:** Flags, stems and ledger lines keep out of the way of other symbols, and the margins are white. A line ends at a bar line if it has one, and never ends early. A melody that fits isn't refused. The width that's asked for is just enough, and no more than the best way of breaking the lines would need.

### Stems
- **Proved:** Every half or black notehead has one stem, and there are no others. It starts at the notehead's side, within a quarter of a space of its middle, and reaches at least two spaces from there.
- **Only tested:** A stem points the right way, and meets the ink of its notehead.

### Beams
- **Proved:** No beam leaves a sliver against a staff line, so any white between them is at least a quarter of a space, and at least one pixel. The step that adds a beam ends each of its stems inside it.
- **Checked at run time:** Only eighths and shorter notes are beamed, which the proofs rely on.
- **Only tested:** On the finished page, each stem still meets its beam, and the pixels show no sliver. Beams follow the beats, have the right slant and touch no symbol. Second and third bars run as far as they should.

### Ties
- **Proved:** Every tie, and each half of a split one, is at least two spaces wide less a pixel, and is tall enough to bend. It never crosses a staff line, and there's white between its crown and those lines.
- **Only tested:** Every tie is drawn, reaches its notes and touches no symbol. It bends away from its first note's stem, and stops short of a stem on its own side.

### Chord names
- **Proved:** The page has all of the melody's names, and no others, in order. The step that chooses a line's baseline leaves each name at least a space of white over the staff, and half a space over the music beneath it. That step also puts it at least half a space above any bar number that's less than two spaces to either side.
- **Checked at run time:** Each name begins at its notehead or rest, or where a note would stand in the bar of a centered rest. One that starts later begins inside that note's room, and at least three quarters as far through it as its beat is. It's a space or more after the name before, and ends before its bar line and the margin. Each character fills just the box that was left for it.
- **Only tested:** Names read back from the pixels of the finished page, where they still have that white under them, and are no higher than they have to be. None is far behind its beat. Notes are only spread where names need it.

### Bar numbers
- **Proved:** The page has the numbers of bar 1 and every Nth bar after it, in order, and no others. Without the option it has none. Each is the true count of its bar, leaving out a pickup. The step that raises a number leaves it at least a space above the staff, with half a space of white between it and the music.
- **Checked at run time:** Each number is a space or more after the one before, and ends before the staff does.
- **Only tested:** Numbers read back from the pixels of the finished page, even over 1,100 of the narrowest bars. Each stands where its bar opens, on the right line of music. It still has that white all around, and is no higher than it has to be. Notes are only spread where numbers need it, and a single digit moves none.

### What the page looks like
- **Only tested:** Each symbol has the right shape, since eleven pages have to match the pictures in src/golden, which were checked by eye. At 22 sizes, the characters of names and of numbers all differ, keep their holes open and have white between them. The saved file has all of the page's parts and nothing else, and it's read back by a plain decoder and by Python's zlib.

### Saving
- **Proved:** No file is saved but the one that `--out` names. If that's an ordinary file that isn't empty when it's checked, just after the melody is read, it's only replaced if it begins as a PNG does.
- **Only tested:** `--out` spares the melody, however the shell passes it in. A page is saved whole or not at all. Old pages, empty files, devices and pipes are written, and the exit codes are as described above.

## Finding your way in the code
src/main.stet is the command. parse.stet reads the text, notation.stet decides how each note is written, and page.stet wraps the result. For each line, breaking.stet chooses where it ends, spacing.stet gives its notes their columns, engrave.stet places every part, and drawing.stet paints them.

A line's width is built up in three modules. measuring.stet measures the notes alone. crowding.stet widens them for the names and numbers that naming.stet and numbering.stet place. fitting.stet closes the line, and says whether it fits.

The tests of whole pages get their pages from samples.tests, and look at them with looking.tests. NOTES.md has the finer rules of the notation.
