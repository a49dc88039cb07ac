# Beams, ties, flags, rests and accidentals.
key Bb
time 4/4

F4/8 |
Bb4/8 C5 D5 F5~ F5/8. Eb5/16 D5/8 C5~ | C5/4. r/8 G4/16 A4 Bb4 D5 F#4/8 A4~ |
A4/2~ A4/8 G4/16 F4 Eb4/32 D4 C4 Bb3 A3/8 | G3/4 r/16 E4/8. r/4 C4/8 G5~ |
G5/1~ | G5/4.. A5/16 C6/16 Bb5/8 Ab5/16 F5/8 B4 |
r/2 r/8 r/16 r/32 D4/32 F##4/8 Bbb4 | r/1 | Bb4/2.~ Bb4/8 Eb4~ | Eb4/2 C4/4~ C4 |
