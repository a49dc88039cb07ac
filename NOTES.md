# Notes

## Open questions
- Where a held note's chord name can't stand at its beat at the end of a line, and the whole beam after it won't fit there either, should the beam be split? Here it is, so that the page is drawn. The other way, the command would ask for more width.
- Should `-o /dev/stdout >> log` be allowed, where log is an ordinary file that isn't a PNG? Here it's refused, since log could be the melody. Without `--out`, the shell's `>>` adds to it as ever.

## Rules that always hold
1. My staff lines are solid black, equally thick, and the same whole number of pixels apart.
2. Every note reads as the pitch that I wrote, at any size and wherever the lines wrap.
3. Every stem meets its notehead, and its beam if it has one.
4. No beam leaves a sliver of white against a staff line.
5. No part of a tie touches a notehead, a stem, a beam or any other symbol, and its crown never merges with a staff line. Staff, ledger and bar lines aren't symbols.
6. All my notes are on the page, in order. Nothing is cut off at an edge, and no note runs into another.
7. Every tie bends away from its first note's stem, from end to end, wherever the lines wrap.
8. Every chord name reads as I wrote it, and stands at its beat, roughly in proportion, at any size and wherever the lines wrap.
9. No name touches another name, a bar number or any of the music, or is cut off.
10. A melody without names or numbers gives exactly the page that it gave before there were names, unless it's refused for a misplaced sharp or for what's between two bar lines.
11. Every bar number is legible, and is the true count of the bar that it marks, at any size and wherever the lines wrap.
12. Without `--number-every`, every melody gives exactly the page that it gave before there were numbers, unless it's refused for one of those, or a name stood ahead of its beat there.
13. `--out` never destroys my melody, however I pass it in.

## Other rules
- Short notes are beamed by the quarter note. Where the time signature counts eighths or less, they go in threes if the bar divides by three, and otherwise in twos with a last group of three. Four plain eighths that fill half a bar of 4/4, or a half note's beat as in 2/2, share one beam. A rest breaks a beam.
- A beam slants a quarter of a space for each step between its outer notes, up to one space and a slope of one in five. It's flat if an inner note is nearer to it than both outer ones.
- A stem points toward the middle line, and down from the middle line itself. Under a beam, the farthest note decides, and a draw goes down.
- A short note between longer ones gets a stub of beam. At either end of a group it points inward, and next to a second bar it points along that. Otherwise it points right if the note starts where one of twice its undotted length could, and left if not. A note's two stubs point the same way.
- A dot is in its note's space, or in the space above its note's line. A rest's is just above the middle line.
- A whole rest hangs from the second line down, and a half rest sits on the middle line.
- A tie goes by its first note's stem as that's drawn on its own line, even where a break splits a beam. In a chain, each tie goes by its own first note.
- A tie that arrives on its note's stem side stops short of the notehead. For ties, a whole note counts as having the stem that a half note would.
- An accidental lasts to the end of its bar, even if the bar is split between lines. A tied-over note doesn't repeat it. A note gets a reminder after the same letter was altered in another octave, or by a tie from the bar before.
- A line ends at a bar line. A bar is split only if it's wider than a line, and a beam only if the line has nowhere else to end. Those widths count the room that chord names and bar numbers need. A line doesn't end at a note whose later names wouldn't fit there at their beats. It ends at an earlier or a later note instead, inside a beam if it must. If there's no such way to wrap the melody, the command says what width it needs.
- Lines are stretched to the margin, but the last by no more than a third. Room for names and numbers is added only where they don't fit the stretched line, and is shared by the notes under them. The rest of the line is then stretched less, if it has to be.
- A rest that has a bar to itself is centered, unless it's a pickup, and keeps the duration that was written.
- A chord name's 24 characters don't count its square brackets or its beat. Its round brackets needn't pair up. A beat may end in zeros, as `@3.0` and `@2.50` do.
- A bar line or a setting may come between a name and its note. A beat in the first bar is judged when that bar ends, since it may be a pickup, so a later mistake in that bar is reported first.
- A name's capitals are two spaces tall, but at least 9 pixels. Its characters all look different, keep their holes open, and have white between them.
- A name's left edge is at its notehead's or rest's. One that starts later begins before the next note's accidental, and past its own notehead if that takes no spreading and leaves it roughly in proportion. Over a centered rest, the first beat is where a note would stand.
- A name that starts under a held note stands in exact proportion if it can. To make way for another name or a bar line, it may give up a quarter of its distance from either end of the note's room, to within a pixel, and only then are the notes spread. Where a line ends inside a bar, its last note's or rest's room runs to the end of the staff.
- Names are at least a space apart. Each ends a pixel or more before its bar line, or before the end of the staff if the bar is split.
- A bar number stays by the staff, and the line's names rise over it. A line's names share the lowest baseline that leaves half a space of white over the music beneath each, and a space over the staff. That's measured from a name's lowest ink, such as the tail of a j, and music within a quarter of a space to either side counts as beneath it. So does a bar number that's less than two spaces to either side, which might otherwise read as part of the name. Two spaces of white or more part names and numbers from the line above.
- Bar 1 is the first that isn't a pickup, and silent bars and a short last bar count like any other. A melody that's only a pickup, as `C4/4 |` is, has no number. A split bar is numbered once, where it begins.
- A number's left edge is at the left edge of the bar line that opens its bar, or just after the clef and signatures if the bar opens a line. Its digits are a space and a half tall, rounded up, but at least 9 pixels.
- A number has one space of white under it, unless music comes within half a space of it there. Then it alone rises, to the lowest place that has that much white all around, which may be under a high accidental or tie.
- A number may reach over later bars. It ends a space or more before the next number, and a pixel or more before the end of the staff. Notes are only spread where it needs more room than that.
- A sliver is any white between a beam and a staff line that's thinner than a quarter of the distance between lines, or than one pixel.
- A setting or a chord name doesn't fill a bar, so `| [C] |` is a mistake. So is `| |` at the start or the end of a melody.
- A line of a melody's text ends at LF, CR LF, a lone CR, or Unicode's line or paragraph separator.
- A file begins as a PNG does if it has all eight bytes of the signature. An empty file is written even if it can't be read. A name such as `/dev/stdout` is judged by the file that it leads to.
- `--out` is also refused if it's the input itself, named or redirected with `<`, whatever that holds.
- There are no lyrics, triplets or repeats, and a melody has one clef, key and time signature.
- The limits on the staff's height and the page's width keep one line of music, with its names and numbers, to about 200 MB.
