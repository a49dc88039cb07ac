# Notes

## Open questions
- Are staff, ledger and bar lines among the symbols that a tie may never touch? Here they aren't. A tie crosses a bar line, and on the smallest staff, of 17 pixels, its tips may rest against a staff line or a ledger line, since a space has only three white rows. There, `B4/8~ B4` has white under only its middle two columns. To avoid that, the tie would have to be a flat dash, or the smallest staff 21 pixels.
- Should an accidental be repeated after a line break? Here it isn't. At width 120, `key G F4 G4 A4 F4` splits its bar, and the last F has no natural, though its line begins with the key's sharp. A note that's tied over from the line before has none either. That's correct, but easy to misread at the piano. Repeating it would take a little more room.

## Rules that always hold
1. My staff lines are solid black, equally thick, and the same whole number of pixels apart.
2. Every note reads as the pitch that I wrote, at any size and wherever the lines wrap.
3. Every stem meets its notehead, and its beam if it has one.
4. No beam leaves a sliver of white against a staff line.
5. No part of a tie touches a notehead, a stem, a beam or any other symbol, and its crown never merges with a staff line.
6. All my notes are on the page, in order. Nothing is cut off at an edge, and no note runs into another.
7. Every tie bends away from its first note's stem, from end to end, wherever the lines wrap.

## Other rules
- Short notes are beamed by the quarter note. Where the time signature counts eighths or less, they go in threes if the bar divides by three, and otherwise in twos with a last group of three. Four plain eighths that fill half a bar of 4/4, or a half note's beat as in 2/2, share one beam. A rest breaks a beam.
- A beam slants a quarter of a space for each step between its outer notes, up to one space and a slope of one in five. It's flat if an inner note is nearer to it than both outer ones.
- A stem points toward the middle line, and down from the middle line itself. Under a beam, the farthest note decides, and a draw goes down.
- A short note between longer ones gets a stub of beam. At either end of a group it points inward, and next to a second bar it points along that. Otherwise it points right if the note starts where one of twice its undotted length could, and left if not. A note's two stubs point the same way.
- A dot is in its note's space, or in the space above its note's line. A rest's is just above the middle line.
- A whole rest hangs from the second line down, and a half rest sits on the middle line.
- A tie goes by its first note's stem as that's drawn on its own line, even where a break splits a beam. In a chain, each tie goes by its own first note.
- A tie that arrives on its note's stem side stops short of the notehead. For ties, a whole note counts as having the stem that a half note would.
- An accidental lasts to the end of its bar, even if the bar is split between lines. A tied-over note doesn't repeat it. A note gets a reminder after the same letter was altered in another octave, or by a tie from the bar before.
- A line ends at a bar line. A bar is split only if it's wider than a line, and a beam only if it's wider too. If even one note can't fit, the command says what width it needs.
- Lines are stretched to the margin, but the last by no more than a third.
- A rest that has a bar to itself is centered, unless it's a pickup, and keeps the duration that was written.
- A sliver is any white between a beam and a staff line that's thinner than a quarter of the distance between lines, or than one pixel.
- A line of a melody's text ends at LF, CR LF, a lone CR, or Unicode's line or paragraph separator.
- `--out` is refused if it's the melody's own file, whether that's named or redirected with `<`. A melody that comes through a pipe has no such protection.
- There are no chord names, lyrics, triplets or repeats, and a melody has one clef, key and time signature.
- The limits on the staff's height and the page's width keep one line of music under 200 MB.
