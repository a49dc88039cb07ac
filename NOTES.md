# Notes

## Open questions
- SPEC.md gives no format for the notes or the page. The notes are plain text, and the page is an 8-bit grayscale PNG that's as tall as the melody needs.
- The title says "lead sheet", but the text asks only for notes and durations. So there are no chord names, lyrics, triplets or repeats, and a melody has one clef, key and time signature. Are any of those wanted?
- SPEC.md doesn't say how thin a sliver is. Here it's any white between a beam and a staff line that's thinner than a quarter of the distance between lines, or than one pixel.

## Rules that always hold
1. My staff lines are solid black, equally thick, and the same whole number of pixels apart.
2. Every note reads as the pitch that I wrote, at any size and wherever the lines wrap.
3. Every stem meets its notehead, and its beam if it has one.
4. No beam leaves a sliver of white against a staff line.
5. A tie never touches a notehead, and its crown never merges with a staff line.
6. All my notes are on the page, in order. Nothing is cut off at an edge, and no note runs into another.
