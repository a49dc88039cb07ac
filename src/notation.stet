// Decides how a melody is written, apart from anything that depends on pixels.
import ./music { Alteration, Length, Melody, Pitch, Sharps }

pub type BarLine = single | final

// A note or a rest, as it's written.
pub data Event {
  position: Int?,  // A rest has none.
  accidental: Alteration?,
  length: Length,
  bar_line: BarLine?,  // The one that follows it.
  ends_tie: Bool,
  starts_tie: Bool,
}

// What a reader has in mind partway through a bar.
type Reader {
  // An entry is none if readers would disagree, as they do after a tie brings an accidental in from
  // the bar before, or after an accidental in another octave.
  assumed: [Alteration?; music.step_count],
}

fn Reader.new(key: Sharps) -> Reader {
  var reader = Reader { assumed: [none; music.step_count] }
  for step in 0..music.step_count {
    reader.assumed[step] = music.alteration_in_key(key, step % music.letter_count)
  }

  reader
}

// Returns the accidental that the reader needs in order to play this pitch.
fn Reader.meet(edit self, pitch: Pitch, ends_tie: Bool) -> Alteration? {
  if @assumed[pitch.step] == pitch.alteration { return none }
  for step in pitch.letter()..music.step_count by music.letter_count {
    if @assumed[step] != pitch.alteration { @assumed[step] = none }
  }

  if ends_tie { return none }
  @assumed[pitch.step] = pitch.alteration
  pitch.alteration
}

pub fn notate(melody: Melody) -> List<Event> {
  fresh_reader = Reader(melody.signature.key)
  var events = List<Event>(), reader = copy fresh_reader, ends_tie = false
  for index, note in melody.notes {
    next = melody.notes.get(index + 1)
    bar_line: BarLine? = if next is none {
      :final
    } else if next?.onset == 0 {
      :single
    } else {
      none
    }

    events.push(Event {
      position: note.pitch.map(pitch => melody.signature.clef.position(pitch)),
      accidental: if note.pitch is some(pitch) { reader.meet(pitch, ends_tie) } else { none },
      length: note.length,
      bar_line,
      ends_tie,
      starts_tie: note.is_tied,
    })

    ends_tie = note.is_tied
    if bar_line is not none { reader = copy fresh_reader }
  }

  events
}
