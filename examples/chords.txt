# Chord names: on notes, under held ones, over a silent bar, and with every character.
key F
time 4/4

[C7@4.5] C4/4 |
[Fmaj7] F4/8 A4 C5 E5~ [Dm7] E5/4 [G7(#11)] C#6 | [Gm6/9] [C7sus4@3] G4/1 |
[Am7b5/Eb] A4/16 Bb4 C5 Eb5 [Daug] F#5/4 [Bdim] D5/8 F4 [E+] G#4/4~ |
G#4/2 [Bbadd2] r/4 [C13] Bb5 | [N.C.] [A80@3] r/1 | [F] F4/1 |
