// Decides how a melody is written, apart from anything that depends on pixels.
import ./music { Alteration, Length, Melody, Meter, Note, Pitch, Sharps }

pub type BarLine = single | final

// A note or a rest, as it's written.
pub data Event {
  position: Int?,  // A rest has none.
  accidental: Alteration?,
  length: Length,
  onset: Int,
  bar_line: BarLine?,  // The one that follows it.
  ends_tie: Bool,
  starts_tie: Bool,
  is_beamed_to_next: Bool,
}

// What a reader has in mind partway through a bar.
type Reader {
  // An entry is none if readers would disagree, as they do after a tie brings an accidental in from
  // the bar before, or after an accidental in another octave.
  assumed: [Alteration?; music.step_count],
}

fn Reader.new(key: Sharps) -> Reader {
  var reader = Reader { assumed: [none; music.step_count] }
  for step in 0..music.step_count {
    reader.assumed[step] = music.alteration_in_key(key, step % music.letter_count)
  }

  reader
}

// Returns the accidental that the reader needs in order to play this pitch.
fn Reader.meet(edit self, pitch: Pitch, ends_tie: Bool) -> Alteration? {
  if @assumed[pitch.step] == pitch.alteration { return none }
  for step in pitch.letter()..music.step_count by music.letter_count {
    if @assumed[step] != pitch.alteration { @assumed[step] = none }
  }

  if ends_tie { return none }
  @assumed[pitch.step] = pitch.alteration
  pitch.alteration
}

// Which of a bar's beats a note starts in. Eighths count in threes if they can, as in 6/8, and
// otherwise in twos with any odd one joining the last pair, as in 7/8.
fn beat_of(meter: Meter, onset: Int) -> Int {
  if meter.unit.flags == 0 { return onset / (music.whole_note_ticks / 4) }
  unit = onset / meter.unit_ticks()
  if meter.beats % 3 == 0 { unit / 3 } else { min(unit, meter.beats - 2) / 2 }
}

fn can_be_beamed(note: Note) -> Bool { note.pitch is not none and note.length.value.flags > 0 }

// Whether the notes from `first` on begin with four plain eighths that fill half a bar of 4/4, or a
// beat of 2/2.
fn starts_four_eighths(melody: Melody, first: Int) -> Bool {
  meter = melody.signature.meter
  four = melody.notes.slice(first, first + 4) else return false
  (meter == Meter { beats: 4, unit: :quarter } or meter.unit == :half)
    and four[0].onset % (music.whole_note_ticks / 2) == 0
    and four.all(note => can_be_beamed(note) and note.length == Length { value: :eighth })
}

// Whether a note shares a beam with the next, which is in the same bar.
fn is_beamed_to_next(melody: Melody, index: Int) -> Bool {
  (note, next, meter) = (melody.notes[index], melody.notes[index + 1], melody.signature.meter)
  is_same_beat = beat_of(meter, note.onset) == beat_of(meter, next.onset)
  can_be_beamed(note)
    and can_be_beamed(next)
    and (is_same_beat or starts_four_eighths(melody, index - 1))
}

pub fn notate(melody: Melody) -> List<Event> {
  fresh_reader = Reader(melody.signature.key)
  var events = List<Event>(), reader = copy fresh_reader, ends_tie = false
  for index, note in melody.notes {
    next = melody.notes.get(index + 1)
    bar_line: BarLine? = if next is none {
      :final
    } else if next?.onset == 0 {
      :single
    } else {
      none
    }

    events.push(Event {
      position: note.pitch.map(pitch => melody.signature.clef.position(pitch)),
      accidental: if note.pitch is some(pitch) { reader.meet(pitch, ends_tie) } else { none },
      length: note.length,
      onset: note.onset,
      bar_line,
      ends_tie,
      starts_tie: note.is_tied,
      is_beamed_to_next: bar_line is none and is_beamed_to_next(melody, index),
    })

    ends_tie = note.is_tied
    if bar_line is not none { reader = copy fresh_reader }
  }

  events
}
