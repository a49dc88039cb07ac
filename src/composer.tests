// Makes up melodies for tests, along with a plain record of what each one says.
import random { Rng }
import ./notation { NumberEvery }

// A pitch is (white keys above C0, semitones of alteration), and a rest has none.
pub data Written {
  pitch: (Int, Int)?,
  denominator: Int,
  dots: Int = 0,
  is_tied: Bool = false,
  ends_bar: Bool = false,
}

// `key` is the number of sharps, or minus the number of flats. `first_onset` is how much of its bar
// a pickup leaves out, in 128ths of a whole note.
pub data Piece {
  text: Text,
  key: Int,
  meter: (Int, Int),
  first_onset: Int,
  notes: List<Written>,
  names: List<Name> = [],
  number_every: NumberEvery? = none,
}

// A chord name that starts `delay` 128ths of a whole note into the note with this index.
pub data Name { text: Text, note: Int, delay: Int }

const major_keys = "Cb Gb Db Ab Eb Bb F C G D A E B F# C#"
const minor_keys = "Abm Ebm Bbm Fm Cm Gm Dm Am Em Bm F#m C#m G#m D#m A#m"
const meters = [(4, 4), (3, 4), (2, 2), (6, 8), (7, 8), (12, 8), (9, 16), (4, 2)]

pub fn ticks(denominator: Int, dots: Int) -> Int { 32 * [4, 6, 7][dots] / denominator }

// Mostly steps, with some leaps, and now and then a note from anywhere at all.
fn next_pitch(edit rng: Rng, last: Int, middle: Int) -> (Int, Int) {
  step = match rng.below(30) {
    0 => rng.below(70)
    1..=12 => middle + rng.below(19) - 9
    else => (last + rng.below(5) - 2).clamp(0, 69)
  }

  (step, if rng.chance(0.7) { 0 } else { rng.below(5) - 2 })
}

// Mostly a usual one, and now and then any that can be written.
fn next_meter(edit rng: Rng) -> (Int, Int) {
  if rng.chance(0.8) { return meters[rng.below(meters.size)] }
  (1 + rng.below(if rng.chance(0.7) { 12 } else { 99 }), 1 << rng.below(6))
}

// The shortest notes last 4, 6 and 7 ticks, and no mix of those makes up the others.
fn can_be_filled(room: Int) -> Bool { room >= 0 and room is not 1 | 2 | 3 | 5 | 9 }

fn next_length(edit rng: Rng, room: Int) -> (Int, Int) {
  loop {
    denominator = [1, 2, 4, 8, 8, 8, 16, 16, 32][rng.below(9)]
    dots = [0, 0, 0, 0, 1, 2][rng.below(6)]
    length = ticks(denominator, dots)

    // An odd length puts the rest of its bar off the beat, so most are turned down.
    if can_be_filled(room - length) and (length % 4 == 0 or rng.chance(0.3)) {
      return (denominator, dots)
    }
  }
}

// A duration that repeats may be left out.
fn spelling(edit rng: Rng, note: Written, last: Written?) -> Text {
  var word = "r"
  if note.pitch is some((step, alteration)) {
    word = "{Char("CDEFGAB"[step % 7])}{["bb", "b", "", "#", "##"][alteration + 2]}{step / 7}"
  }

  is_repeat = (last?.denominator else 4) == note.denominator and (last?.dots else 0) == note.dots
  if not is_repeat or rng.chance(0.5) { word.add("/{note.denominator}{".".repeat(note.dots)}") }
  if note.is_tied { word.add("~") }
  word
}

pub fn compose(
  edit rng: Rng,
  count: Int,
  tie_chance: F64 = 0.2,
  meter: (Int, Int)? = none,
) -> Piece {
  (beats, unit) = meter else next_meter(edit rng)
  (clef, middle) = if rng.chance(0.7) { ("treble", 34) } else { ("bass", 22) }
  key = rng.below(15) - 7
  key_names = if rng.chance(0.5) { major_keys } else { minor_keys }
  var text = "clef {clef} key {key_names.words().list()[key + 7]} time {beats}/{unit}\n"

  // A pickup is short enough for the notes to fill it.
  bar = beats * ticks(unit, 0)
  first_bar = if rng.chance(0.4) { min(4 + 4 * rng.below(count - 1), bar) } else { bar }
  var is_first_bar = true, first_onset = bar - first_bar, room = first_bar
  var notes = List<Written>(), pitch = (middle, 0), is_tied = false
  for index in 0..count {
    (denominator, dots) = next_length(edit rng, room)
    room -= ticks(denominator, dots)

    is_rest = not is_tied and rng.chance(if denominator <= 2 { 0.3 } else { 0.1 })
    if not is_tied { pitch = next_pitch(edit rng, pitch.0, middle) }
    is_last = index + 1 == count
    is_tied = not is_rest and not is_last and rng.chance(tie_chance)
    ends_bar = room == 0 or is_last
    note = Written {
      pitch: if is_rest { none } else { pitch },
      denominator,
      dots,
      is_tied,
      ends_bar,
    }

    text.add(" {spelling(edit rng, note, notes.last())}")
    notes.push(note)

    // Only a pickup needs its bar line written. One after a melody of less than a bar makes a
    // pickup of it all.
    if ends_bar {
      if (is_first_bar and first_onset > 0) or rng.chance(0.5) {
        text.add(" |\n")
        if is_first_bar { first_onset += room }
      }

      (is_first_bar, room) = (false, bar)
    }
  }

  Piece { text, key, meter: (beats, unit), first_onset, notes }
}

// Where each note starts in its bar, in 128ths of a whole note.
pub fn onsets(piece: Piece) -> List<Int> {
  var starts = List<Int>(), onset = piece.first_onset
  for note in piece.notes {
    starts.push(onset)
    onset = if note.ends_bar { 0 } else { onset + ticks(note.denominator, note.dots) }
  }

  starts
}

fn next_root(edit rng: Rng) -> Text {
  "{Char("ABCDEFG"[rng.below(7)])}{["", "", "#", "b"][rng.below(4)]}"
}

// Mostly a short one, and now and then one that's nearly as long as can be.
fn next_name(edit rng: Rng) -> Text {
  if rng.chance(0.05) { return "N.C." }
  parts = "m maj dim aug sus add 6/9 0 1 2 3 4 5 6 7 8 9 # b + ( )".words().list()
  size = if rng.chance(0.9) { rng.below(6) } else { 19 }
  var name = next_root(edit rng)
  while name.size < size { name.add(parts[rng.below(parts.size)]) }
  if rng.chance(0.2) { name.add("/{next_root(edit rng)}") }
  name
}

// Adds names at the starts of notes, and on the half beats under them.
pub fn with_names(edit rng: Rng, piece: Piece) -> Piece {
  (half_beat, starts) = (64 / piece.meter.1, onsets(piece))
  density = [0.15, 0.4, 0.9][rng.below(3)]
  var text = "", names = List<Name>(), index = 0
  for at, word in piece.text.words().list() {
    if at >= 6 and word != "|" {
      length = ticks(piece.notes[index].denominator, piece.notes[index].dots)
      for delay in 0..length {
        onset = starts[index] + delay
        is_on_beat = onset % half_beat == 0
        chance = if delay == 0 { density } else { density / F64(1 + length / half_beat / 2) }
        if not ((delay == 0 or is_on_beat) and rng.chance(chance)) { continue }
        name = next_name(edit rng)
        has_beat = delay > 0 or (is_on_beat and rng.chance(0.2))
        beat = if has_beat { "@{1.0 + F64(onset / half_beat) / 2.0}" } else { "" }
        text.add("[{name}{beat}] ")
        names.push(Name { text: name, note: index, delay })
      }

      index += 1
    }

    // Some bar lines are left out, so the others can't share a line of text.
    text.add(if word == "|" { "|\n" } else { "{word} " })
  }

  Piece { ..piece, text, names }
}

test "made-up melodies have pickups, whole rests and the shortest dotted notes" {
  var rng = random.new(0)
  pieces = List.filled_by(50, _ => compose(edit rng, 30))
  notes = pieces.flat_map(piece => piece.notes)
  expect 10 <= pieces.count(piece => piece.first_onset > 0) <= 30
  expect notes.any(note => note.pitch is none and note.denominator == 1)
  expect notes.any(note => note.denominator == 32 and note.dots == 2)
}
