// Makes up melodies for tests, along with a plain record of what each one says.
import random { Rng }

// A pitch is (white keys above C0, semitones of alteration), and a rest has none.
pub data Written { pitch: (Int, Int)?, denominator: Int, dots: Int, is_tied: Bool }

// `key` is the number of sharps, or minus the number of flats.
pub data Piece { text: Text, key: Int, notes: List<Written> }

const key_names = "Cb Gb Db Ab Eb Bb F C G D A E B F# C#"
const meters = [(4, 4), (3, 4), (2, 2), (6, 8), (7, 8), (12, 8), (9, 16), (4, 2)]

fn ticks(denominator: Int, dots: Int) -> Int { 32 * [4, 6, 7][dots] / denominator }

// Mostly steps, with some leaps, and now and then a note from anywhere at all.
fn next_pitch(edit rng: Rng, last: Int, middle: Int) -> (Int, Int) {
  step = match rng.below(30) {
    0 => rng.below(70)
    1..=12 => middle + rng.below(19) - 9
    else => (last + rng.below(5) - 2).clamp(0, 69)
  }

  (step, if rng.chance(0.7) { 0 } else { rng.below(5) - 2 })
}

// What's left of the bar has to be something that thirty-second notes can fill.
fn next_length(edit rng: Rng, room: Int) -> (Int, Int) {
  loop {
    denominator = [1, 2, 4, 8, 8, 8, 16, 16, 32][rng.below(9)]
    dots = [0, 0, 0, 0, 1, 2][rng.below(6)]
    length = ticks(denominator, dots)
    if length <= room and length % 4 == 0 { return (denominator, dots) }
  }
}

pub fn compose(edit rng: Rng, count: Int, tie_chance: F64 = 0.2) -> Piece {
  (beats, unit) = meters[rng.below(meters.size)]
  (clef, middle) = if rng.chance(0.7) { ("treble", 34) } else { ("bass", 22) }
  key = rng.below(15) - 7
  var text = "clef {clef} key {key_names.words().list()[key + 7]} time {beats}/{unit}"
  var notes = List<Written>(), pitch = (middle, 0), is_tied = false, room = 0
  for index in 0..count {
    if room == 0 { room = beats * ticks(unit, 0) }
    (denominator, dots) = next_length(edit rng, room)
    room -= ticks(denominator, dots)

    is_rest = not is_tied and rng.chance(0.1)
    if not is_tied { pitch = next_pitch(edit rng, pitch.0, middle) }
    is_tied = not is_rest and index + 1 < count and rng.chance(tie_chance)
    notes.push(Written { pitch: if is_rest { none } else { pitch }, denominator, dots, is_tied })

    sign = ["bb", "b", "", "#", "##"][pitch.1 + 2]
    text.add(if is_rest { " r" } else { " {Char("CDEFGAB"[pitch.0 % 7])}{sign}{pitch.0 / 7}" })
    text.add("/{denominator}{".".repeat(dots)}{if is_tied { "~" } else { "" }}")
  }

  Piece { text, key, notes }
}
