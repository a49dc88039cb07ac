// Decides how a melody is written, apart from anything that depends on pixels.
import ./music {
  Alteration, Chord, Length, Melody, Meter, Note, Pitch, Position, Sharps, Signature,
}

pub type BarLine = single | final
pub type BarNumber = Int where it >= 1

// How many bars there are from one number to the next.
pub type NumberEvery = Int where 1 <= it <= 99

// A note or a rest, as it's written.
pub data Event {
  position: Position?,  // A rest has none.
  accidental: Alteration?,
  length: Length,
  onset: Int,
  bar_line: BarLine?,      // The one that follows it.
  bar_number: BarNumber?,  // Only the first event of a numbered bar has one.
  ends_tie: Bool,
  starts_tie: Bool,
  is_beamed_to_next: Bool,
  chords: List<Chord>,
}

// A rest that has a bar to itself stands in the middle of it.
pub fn Event.is_silent_bar(self) -> Bool {
  @position is none and @onset == 0 and @bar_line is not none
}

// Readers differ on whether an accidental also alters the same letter in other octaves.
pub type Habit = own_octave | every_octave

// How a note with no accidental of its own is played after these events. The last accidental for it
// in the bar decides, or else the key signature does.
spec fn in_force(signature: Signature, habit: Habit, before: [Event], step: Int) -> Int {
  last = before.last() else return music.signature_alters(signature.key, step % 7)
  if last.bar_line is not none { return music.signature_alters(signature.key, step % 7) }
  if last.position is some(position) and last.accidental is some(alteration) {
    marked = signature.clef.step_at(position)
    if marked == step or (habit == :every_octave and marked % 7 == step % 7) { return alteration }
  }

  in_force(signature, habit, before[..before.size - 1], step)
}

// Whether a musician who has read `before` plays this event at the note's pitch. A note that's tied
// over is just held, and has no accidental.
pub spec fn sounds_as(signature: Signature, before: [Event], event: Event, note: Note) -> Bool {
  pitch = note.pitch else return event.position is none and event.accidental is none
  position = event.position else return false
  if signature.clef.step_at(position) != pitch.step { return false }
  if event.accidental is some(alteration) {
    return alteration == pitch.alteration and not event.ends_tie
  }

  event.ends_tie or every habit: Habit {
    in_force(signature, habit, before, pitch.step) == pitch.alteration
  }
}

// Whether the event has the length, the ties, the chords and the bar line of the note at `index`.
pub spec fn is_timed_as(event: Event, notes: [Note], index: Int) -> Bool {
  0 <= index < notes.size
    and event.length == notes[index].length
    and event.chords == notes[index].chords
    and event.starts_tie == notes[index].is_tied
    and event.ends_tie == (index > 0 and notes[index - 1].is_tied)
    and (event.bar_line is not none) == (index + 1 == notes.size or notes[index + 1].onset == 0)
}

// Whether the events say just what the melody does, note for note.
pub spec fn spells(events: [Event], melody: Melody) -> Bool {
  events.size == melody.notes.size and every index, event in events {
    sounds_as(melody.signature, events[..index], event, melody.notes[index])
      and is_timed_as(event, melody.notes, index)
  }
}

// The bar that the event at `index` is in, for a reader who counts bar lines. A pickup is bar 0.
spec fn counted_bar(events: [Event], index: Int) -> Int {
  if not 0 <= index < events.size { return 0 }
  events[..index].count(event => event.bar_line is not none)
    + if events[0].onset == 0 { 1 } else { 0 }
}

// Whether just the first events of bar 1 and every Nth bar after it have numbers, and those are
// true.
pub spec fn is_numbered(events: [Event], number_every: NumberEvery?) -> Bool {
  every index, event in events {
    bar = counted_bar(events, index)
    opens_bar = index == 0 or events[index - 1].bar_line is not none
    if number_every is some(step) and opens_bar and bar >= 1 and (bar - 1) % step == 0 {
      event.bar_number is some(number) and number == bar
    } else {
      event.bar_number is none
    }
  }
}

// What a reader has in mind partway through a bar.
type Reader {
  // An entry is none if readers would disagree, as they do after a tie brings an accidental in from
  // the bar before, or after an accidental in another octave.
  assumed: [Alteration?; music.step_count],
}

// Whether all that the reader assumes is so after these events.
spec fn Reader.is_right(self, signature: Signature, before: [Event]) -> Bool {
  every step in 0..music.step_count {
    every habit: Habit {
      if @assumed[step] is some(alteration) {
        in_force(signature, habit, before, step) == alteration
      }
    }
  }
}

fn Reader.new(key: Sharps) -> Reader {
  claim every step in 0..music.step_count {
    result.assumed[step] is some(alteration) and alteration == music.signature_alters(key, step % 7)
  }

  var reader = Reader { assumed: [none; music.step_count] }
  for step in 0..music.step_count {
    reader.assumed[step] = music.alteration_in_key(key, step % music.letter_count)
  }

  reader
}

// Returns the accidental that the reader needs in order to play this pitch.
fn Reader.meet(edit self, pitch: Pitch, ends_tie: Bool) -> Alteration? {
  claim result
    == if ends_tie or old @assumed[pitch.step] == pitch.alteration {
      none
    } else {
      pitch.alteration
    }

  claim every step in 0..music.step_count {
    if @assumed[step] is some(alteration) {
      if result is some(shown) and step % 7 == pitch.step % 7 {
        alteration == shown
      } else {
        old @assumed[step] == alteration
      }
    }
  }

  if @assumed[pitch.step] == pitch.alteration { return none }
  for step in pitch.letter()..music.step_count by music.letter_count {
    if @assumed[step] != pitch.alteration { @assumed[step] = none }
  }

  if ends_tie { return none }
  @assumed[pitch.step] = pitch.alteration
  pitch.alteration
}

// Which of a bar's beats a note starts in. Eighths count in threes if they can, as in 6/8, and
// otherwise in twos with any odd one joining the last pair, as in 7/8.
fn beat_of(meter: Meter, onset: Int) -> Int {
  if meter.unit.flags == 0 { return onset / (music.whole_note_ticks / 4) }
  unit = onset / meter.unit_ticks()
  if meter.beats % 3 == 0 { unit / 3 } else { min(unit, meter.beats - 2) / 2 }
}

fn can_be_beamed(note: Note) -> Bool { note.pitch is not none and note.length.value.flags > 0 }

// Whether the notes from `first` on begin with four plain eighths that fill half a bar of 4/4, or a
// beat of 2/2.
fn starts_four_eighths(melody: Melody, first: Int) -> Bool {
  meter = melody.signature.meter
  four = melody.notes.slice(first, first + 4) else return false
  (meter == Meter { beats: 4, unit: :quarter } or meter.unit == :half)
    and four[0].onset % (music.whole_note_ticks / 2) == 0
    and four.all(note => can_be_beamed(note) and note.length == Length { value: :eighth })
}

// Whether a note shares a beam with the next, which is in the same bar.
fn is_beamed_to_next(melody: Melody, index: Int) -> Bool {
  (note, next, meter) = (melody.notes[index], melody.notes[index + 1], melody.signature.meter)
  is_same_beat = beat_of(meter, note.onset) == beat_of(meter, next.onset)
  can_be_beamed(note)
    and can_be_beamed(next)
    and (is_same_beat or starts_four_eighths(melody, index - 1))
}

pub fn notate(melody: Melody, number_every: NumberEvery? = none) -> List<Event> {
  claim spells(result, melody)
  claim is_numbered(result, number_every)

  fresh_reader = Reader(melody.signature.key)
  var events = List<Event>(), reader = copy fresh_reader, ends_tie = false, bar = 0
  for index, note in melody.notes {
    invariant events.size == index and ends_tie == (index > 0 and melody.notes[index - 1].is_tied)
    invariant reader.is_right(melody.signature, events)
    invariant bar == if index == 0 { 0 } else { counted_bar(events, index - 1) }
    invariant if 0 < index < melody.notes.size {
      (events[index - 1].bar_line is not none) == (melody.notes[index].onset == 0)
    }

    next = melody.notes.get(index + 1)
    bar_line: BarLine? = if next is none {
      :final
    } else if next?.onset == 0 {
      :single
    } else {
      none
    }

    // A pickup has no downbeat, so it isn't counted.
    var bar_number: BarNumber? = none
    if note.onset == 0 {
      bar += 1
      if number_every is some(step) and (bar - 1) % step == 0 { bar_number = bar }
    }

    events.push(Event {
      position: note.pitch.map(pitch => melody.signature.clef.position(pitch)),
      accidental: if note.pitch is some(pitch) { reader.meet(pitch, ends_tie) } else { none },
      length: note.length,
      onset: note.onset,
      bar_line,
      bar_number,
      ends_tie,
      starts_tie: note.is_tied,
      is_beamed_to_next: bar_line is none and is_beamed_to_next(melody, index),
      chords: note.chords,
    })

    ends_tie = note.is_tied
    if bar_line is not none { reader = copy fresh_reader }
  }

  events
}
