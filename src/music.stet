// A melody as it sounds, before any choice of how to write it.

// Semitones above the natural note, so a flat is -1.
pub type Alteration = Int where -2 <= it <= 2

// White keys above C0, up to B9.
pub type Step = Int where 0 <= it < step_count

pub const step_count = 70
pub const letter_count = 7

pub data Pitch { step: Step, alteration: Alteration }

// C is 0, and B is 6.
pub fn Pitch.letter(self) -> Int { @step % letter_count }

// Enough for a thirty-second note with two dots to last a whole number of ticks.
pub const whole_note_ticks = 128

pub table Value | denominator: Int | flags: Int {
  whole         | 1                | 0
  half          | 2                | 0
  quarter       | 4                | 0
  eighth        | 8                | 1
  sixteenth     | 16               | 2
  thirty_second | 32               | 3
}

pub type Dots = Int where 0 <= it <= 2
pub data Length { value: Value, dots: Dots = 0 }

pub fn Length.ticks(self) -> Int {
  plain = whole_note_ticks / @value.denominator
  2 * plain - (plain >> @dots)
}

// A chord's name as it was written, and how many ticks after the start of its note it starts.
pub data Chord { name: Text, delay: Int }

pub data Note {
  pitch: Pitch?,  // A rest has none.
  length: Length,
  onset: Int,             // Ticks since the downbeat. A pickup's notes are at the end of their bar.
  is_tied: Bool = false,  // Whether it's tied to the next note.
  chords: List<Chord> = [],
}

pub table Clef | middle_step: Step {
  treble       | 34  // B4
  bass         | 22  // D3
}

// A line or a space, counted upward from the middle line. Any pitch has one under any clef.
pub type Position = Int where -step_count < it < step_count

// The white key that a position is read as. A treble clef puts G4 on the line below the middle one,
// and a bass clef puts F3 on the line above it.
pub spec fn Clef.step_at(self, position: Int) -> Int {
  match self {
    :treble => (4 * 7 + 4) + (position + 2)
    :bass => (3 * 7 + 3) + (position - 2)
  }
}

pub fn Clef.position(self, pitch: Pitch) -> Position { pitch.step - @middle_step }

// The number of sharps in a key signature, or minus its number of flats.
pub type Sharps = Int where -7 <= it <= 7

// Where each letter comes in the order of sharps, F C G D A E B. Flats come in the opposite order.
const sharp_order = [1, 3, 5, 0, 2, 4, 6]

// Sharps go up by fifths from F, and flats go up by fourths from B.
pub spec fn signature_alters(key: Int, letter: Int) -> Int {
  if any number in 0..key { letter == (3 + 4 * number) % 7 } { return 1 }
  if any number in 0..-key { letter == (6 + 3 * number) % 7 } { -1 } else { 0 }
}

pub fn alteration_in_key(key: Sharps, letter: Int) -> Alteration {
  claim result == signature_alters(key, letter)

  prove if 0 <= letter < 7 { letter == (3 + 4 * sharp_order[letter]) % 7 }
  prove if 0 <= letter < 7 { letter == (6 + 3 * (6 - sharp_order[letter])) % 7 }
  if sharp_order[letter] < key { 1 } else if 6 - sharp_order[letter] < -key { -1 } else { 0 }
}

// Returns none for a key such as G sharp major, which would need more than seven sharps or flats.
pub fn key_of(letter: Int, alteration: Alteration, is_minor: Bool) -> Sharps? {
  major = sharp_order[letter] - 1 + 7 * alteration
  Sharps.of(if is_minor { major - 3 } else { major })
}

// A time signature has room for two digits.
pub type Beats = Int where 1 <= it <= 99
pub data Meter { beats: Beats = 4, unit: Value = :quarter }

pub fn Meter.unit_ticks(self) -> Int { whole_note_ticks / @unit.denominator }
pub fn Meter.bar_ticks(self) -> Int { @beats * @unit_ticks() }

pub data Signature { clef: Clef = :treble, key: Sharps = 0, meter: Meter = Meter {} }
pub data Melody { signature: Signature = Signature {}, notes: List<Note> = [] }
