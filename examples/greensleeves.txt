# Greensleeves (traditional)
key Em
time 6/8

E4/8 |
G4/4 A4/8 B4/8. C5/16 B4/8 | A4/4 F#4/8 D4/8. E4/16 F#4/8 |
G4/4 E4/8 E4/8. D#4/16 E4/8 | F#4/4 D#4/8 B3/4 E4/8 |
G4/4 A4/8 B4/8. C5/16 B4/8 | A4/4 F#4/8 D4/8. E4/16 F#4/8 |
G4/8. F#4/16 E4/8 D#4/8. C#4/16 D#4/8 | E4/4.~ E4/4 r/8 |

D5/4. D5/8. C#5/16 B4/8 | A4/4 F#4/8 D4/8. E4/16 F#4/8 |
G4/4 E4/8 E4/8. D#4/16 E4/8 | F#4/4 D#4/8 B3/4. |
D5/4. D5/8. C#5/16 B4/8 | A4/4 F#4/8 D4/8. E4/16 F#4/8 |
G4/8. F#4/16 E4/8 D#4/8. C#4/16 D#4/8 | E4/4.~ E4/4 |
