# Reviews

## 2027-01-08, after bar numbers were added

### Bugs
1. **A chord name stands far ahead of its beat, under the last note on a line that splits a bar.**

       echo 'time 6/4 [Bbmaj7(#11)@4] G4/1 A4/2' | leadsheet -s 33 -w 220 -o page.png

   The whole note begins in column 67, and has the staff to itself up to column 212. Beat 4 is three quarters of the way through it. NOTES.md lets a name give up only a quarter of that distance, and rule 8 holds "wherever the lines wrap". So the name should begin in column 149 or later, or the command should ask for more width.

   It begins in column 95, a fifth of the way along, where it reads as coming before beat 2. The command exits with 0, and the page is the same, byte for byte, for `@2.5`, `@3`, `@3.5` and `@4`. At the usual height, `[Cmaj7/G@3.5] G4/2. A4/4` with `-w 140` gives the same page as `@2.5`.

2. **`--out` replaces the melody's own file, if that's redirected with `<` and a line of it has been read.**

       printf '# Title\nC4/1\n' > song
       { read title; leadsheet -o song; } < song

   NOTES.md says that `--out` is refused if it's the melody's own file, "named or redirected with `<`". So this should exit with 2 and leave the file alone. It exits with 0, and the melody is gone: song is now a PNG. `leadsheet -o song <> song` does the same.

### For the owner to decide
These follow README.md and NOTES.md, but could hurt, and none gives a warning.
- `cat song | leadsheet -o song` replaces the melody with its picture, and `leadsheet song >> song` adds the picture to its end. Should `--out` refuse to replace a file that isn't a PNG?
- A note that's left out of the first bar makes it a pickup, so every bar number is one too low. `C4/4 D4 E4 | F4/1 | G4/1` with `-n 1` has its 1 over the F.
- A misplaced sharp starts a comment, which drops the rest of its line. `C4 D4 #F4 G4` gives the page of `C4 D4`. Should a comment need a space after its `#`?
- In `key G F4 G4 A4 F4` with `-w 120`, the second F is natural, but its line shows only the key's F sharp. You've settled this once, so it's here only for the record.

### What I tried
- About 37,000 pages of random melodies, at the least width that each asks for and at wider ones, with and without `-n`. They had bars from 1/32 to 99/32 and 7/1, pickups, extreme pitches, chains of ties, and long names on every half beat. None panicked, was refused or took over 5 s. I looked at about 15 other pages, enlarged.
- One melody with long names, ties and numbers at all 239 staff sizes. The two largest asked for more than the widest page, and the rest were drawn.
- The project's pixel tests in a scratch copy, with staff lines 24 to 53 pixels apart, which is past their usual range. They passed.
- Odd values of `-n`, a byte-order mark, broken UTF-8 in comments, a melody given twice, and the program piped into itself.
- Links, hard links, named pipes, folders, devices, closed streams and a full disk, as the input or the output.
- The largest inputs. A million notes took 5 s and 310 MB, or 7 s with `-n 1`. 100,000 long names took up to 8 s, and the tallest line took 191 MB.

## 2027-01-08, a second look at the same code

### Bugs
I found no new one. Both of those above still happen.

### For the owner to decide
These follow README.md and NOTES.md, but could hurt, and none gives a warning.
- A bar line passes a bar that's too long, if it's too long by whole bars. Forget the `/4` in `C4/1 | D4 E4 F4 G4 | C4/1`, and three bars are drawn as six, so with `-n 1` the last is numbered 6. The last bar may be too long by any amount: in `C4/1 | C4/4 D4 E4 F4 G4 |`, the G gets a third bar. Should a melody that has bar lines need all of them?
- An empty bar is dropped. `C4/1 | | D4/1` gives the page of `C4/1 | D4/1`, so if it was meant as a silent bar, every later number is one too low. Should two bar lines in a row, on one line of text, be a mistake?
- At the smallest staff, a natural or a sharp in a space has its crossbars on the staff lines, where they can't be seen. In `A#4 A4` with `-s 17`, the natural is two uprights and two gray pixels, and the sharp is two uprights and four. They still differ, mostly by the uprights' lengths. Is that legible enough on your tablet?

### What I tried
- Rules 10 and 12, against builds from before there were names and before there were numbers. For 10,000 random melodies, half of them with names, every page and refusal was the same, byte for byte.
- That notes are only spread where they have to be, which the project tests by examples. On about 25,000 random pages whose names and numbers fit over the bare melody, adding them moved no note and no line break.
- The project's pixel tests in a scratch copy, on 1,500 seeds each, with wider leaps, more accidentals, dots and thirty-seconds, and up to 520 spaces of width. Its tests of characters and symbols too, with lines up to 120 and 100 pixels apart. They all passed.
- That half and whole noteheads are closed rings, at 95 sizes. I also looked at accidentals, rests, dots, ties and time signatures on the smallest staves, enlarged.
- About 45 odd texts: doubled marks, huge numbers, wide digits, no-break spaces, control characters and UTF-16. Each was drawn, or refused with its line and word.
- About 45 odd command lines, with `..` through a link, a trailing slash, `/dev/fd`, names that aren't UTF-8 and a limit on file size. None harmed the melody.
- Four runs saving to one file at once, which left one whole page. A run that's killed while it saves leaves the old page, and a hidden file that the next save removes.
- Crowded names on the widest page, 100,000 notes on a very narrow one, and 1,000 beamed notes on the largest staff. None took over 6 s.

## 2027-01-08, since those reviews
Both bugs are fixed, and the owner has decided each of the questions above. README.md and NOTES.md say what holds now.
