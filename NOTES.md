# Notes

## Rules that always hold
1. My staff lines are solid black, equally thick, and the same whole number of pixels apart.
2. Every note reads as the pitch that I wrote, at any size and wherever the lines wrap.
3. Every stem meets its notehead, and its beam if it has one.
4. No beam leaves a sliver against a staff line. A sliver is any white that's thinner than a quarter of a space, or than one pixel.
5. No part of a tie touches a notehead, a stem, a beam or any other symbol, and its crown never merges with a staff line. Staff, ledger and bar lines aren't symbols.
6. All my notes are on the page, in order. Nothing is cut off at an edge, and no note runs into another.
7. Every tie bends away from its first note's stem, from end to end, wherever the lines wrap. That's the stem as it's drawn on its own line, even where a break splits a beam, and a whole note counts as having a half note's. In a chain, each tie goes by its own first note.
8. Every chord name reads as I wrote it, and stands at its beat, roughly in proportion, at any size and wherever the lines wrap.
9. No name touches another name, a bar number or any of the music, or is cut off.
10. Every bar number is legible, and is the true count of the bar that it marks, at any size and wherever the lines wrap.
11. `--out` never destroys my melody, however I pass it in. It refuses the input itself, named or redirected with `<`, whatever that holds. It replaces another ordinary file only if that's empty, readable or not, or begins with all eight bytes of a PNG's signature. A name is judged by the file that it leads to, so `-o /dev/stdout >> log` goes by what log holds.

## Other rules

### The melody's text
- There are no lyrics, triplets or repeats, and a melody has one clef, key and time signature.
- A line of text ends at LF, CR LF, a lone CR, or Unicode's line or paragraph separator.
- A chord name's 24 characters don't count its square brackets or its beat. Its round brackets needn't pair up. A beat may end in zeros, as `@3.0` and `@2.50` do.
- A bar line or a setting may come between a name and its note. A beat in the first bar is judged when that bar ends, since it may be a pickup, so a later mistake in that bar is reported first.

### Notes and rests
- Short notes are beamed by the quarter note. Where the time signature counts eighths or less, they go in threes if the bar divides by three, and otherwise in twos with a last group of three. Four plain eighths that fill half a bar of 4/4, or a half note's beat as in 2/2, share one beam. A rest breaks a beam.
- A beam slants a quarter of a space for each step between its outer notes, up to one space and a slope of one in five. It's flat if an inner note is nearer to it than both outer ones.
- A stem points toward the middle line, and down from the middle line itself. Under a beam, the farthest note decides, and a draw goes down.
- A short note between longer ones gets a stub of beam. At either end of a group it points inward, and next to a second bar it points along that. Otherwise it points right if the note starts where one of twice its undotted length could, and left if not. A note's two stubs point the same way.
- A dot is in its note's space, or in the space above its note's line. A rest's is just above the middle line.
- A whole rest hangs from the second line down, and a half rest sits on the middle line. A rest that has a bar to itself is centered, unless it's a pickup, and keeps the duration that was written.
- A tie that arrives on its note's stem side stops short of the notehead, even a whole note's.
- A note gets a reminder of its accidental after the same letter was altered in another octave, or by a tie from the bar before.

### Lines of music
- A line ends at a bar line. A bar is split only if it's wider than a line, and a beam only if the line has nowhere else to end. Those widths count the room that chord names and bar numbers need.
- Where a line ends inside a bar, its last note's or rest's room runs to the end of the staff. If a name that starts under that note wouldn't fit there at its beat, the line ends at an earlier or a later note instead, and splits a beam if it must. If there's no such way to wrap the melody, the command says what width it needs.
- Lines are stretched to the margin, but the last by no more than a third. Room for names and numbers is added only where they don't fit the stretched line, and is shared by the notes under them. The rest of the line is then stretched less, if it has to be.
- Two spaces of white or more part a line's names and numbers from the line above.
- The limits on the staff's height and the page's width keep one line of music, with its names and numbers, to about 200 MB.

### Chord names and bar numbers
- A name's capitals are two spaces tall, and a number's digits are a space and a half, rounded up. Both are at least 9 pixels.
- A name's left edge is at its notehead's or rest's. One that starts later begins before the next note's accidental, and past its own notehead if that takes no spreading and leaves it roughly in proportion. Over a centered rest, the first beat is where a note would stand.
- A name that starts under a held note stands in exact proportion if it can. To make way for another name or a bar line, it may give up a quarter of its distance from either end of the note's room, to within a pixel, and only then are the notes spread.
- Names are a space or more apart, and so are numbers. Each ends a pixel or more before the end of the staff. A name also ends that far before its bar line, but a number may reach over later bars.
- Silent bars and a short last bar count like any other. A melody that's only a pickup, as `C4/4 |` is, has no number. A split bar is numbered once, where it begins.
- A number's left edge is at the left edge of the bar line that opens its bar, or just after the clef and signatures if the bar opens a line.
- A number stays by the staff, and the line's names rise over it. Only if music comes within half a space of it does a number rise, alone, to the lowest place that has that much white all around, which may be under a high accidental or tie. A line's names then share the lowest baseline that leaves a space of white over the staff, and half a space over whatever is beneath each name's lowest ink, such as the tail of a j. Music within a quarter of a space to either side counts as beneath a name. So does a number that's less than two spaces to either side, which might otherwise read as part of it.
