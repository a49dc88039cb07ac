# Reviews

## 2027-01-08, after bar numbers were added

### Bugs
1. **A chord name stands far ahead of its beat, under the last note on a line that splits a bar.**

       echo 'time 6/4 [Bbmaj7(#11)@4] G4/1 A4/2' | leadsheet -s 33 -w 220 -o page.png

   The whole note begins in column 67, and has the staff to itself up to column 212. Beat 4 is three quarters of the way through it. NOTES.md lets a name give up only a quarter of that distance, and rule 8 holds "wherever the lines wrap". So the name should begin in column 149 or later, or the command should ask for more width.

   It begins in column 95, a fifth of the way along, where it reads as coming before beat 2. The command exits with 0, and the page is the same, byte for byte, for `@2.5`, `@3`, `@3.5` and `@4`. At the usual height, `[Cmaj7/G@3.5] G4/2. A4/4` with `-w 140` gives the same page as `@2.5`.

2. **`--out` replaces the melody's own file, if that's redirected with `<` and a line of it has been read.**

       printf '# Title\nC4/1\n' > song
       { read title; leadsheet -o song; } < song

   NOTES.md says that `--out` is refused if it's the melody's own file, "named or redirected with `<`". So this should exit with 2 and leave the file alone. It exits with 0, and the melody is gone: song is now a PNG. `leadsheet -o song <> song` does the same.

### For the owner to decide
These follow README.md and NOTES.md, but could hurt, and none gives a warning.
- `cat song | leadsheet -o song` replaces the melody with its picture, and `leadsheet song >> song` adds the picture to its end. Should `--out` refuse to replace a file that isn't a PNG?
- A note that's left out of the first bar makes it a pickup, so every bar number is one too low. `C4/4 D4 E4 | F4/1 | G4/1` with `-n 1` has its 1 over the F.
- A misplaced sharp starts a comment, which drops the rest of its line. `C4 D4 #F4 G4` gives the page of `C4 D4`. Should a comment need a space after its `#`?
- In `key G F4 G4 A4 F4` with `-w 120`, the second F is natural, but its line shows only the key's F sharp. You've settled this once, so it's here only for the record.

### What I tried
- About 37,000 pages of random melodies, at the least width that each asks for and at wider ones, with and without `-n`. They had bars from 1/32 to 99/32 and 7/1, pickups, extreme pitches, chains of ties, and long names on every half beat. None panicked, was refused or took over 5 s. I looked at about 15 other pages, enlarged.
- One melody with long names, ties and numbers at all 239 staff sizes. The two largest asked for more than the widest page, and the rest were drawn.
- The project's pixel tests in a scratch copy, with staff lines 24 to 53 pixels apart, which is past their usual range. They passed.
- Odd values of `-n`, a byte-order mark, broken UTF-8 in comments, a melody given twice, and the program piped into itself.
- Links, hard links, named pipes, folders, devices, closed streams and a full disk, as the input or the output.
- The largest inputs. A million notes took 5 s and 310 MB, or 7 s with `-n 1`. 100,000 long names took up to 8 s, and the tallest line took 191 MB.
