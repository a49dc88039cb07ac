// Reads a melody from the text format that README.md describes.
import ./music { Alteration, Beats, Clef, Dots, Length, Melody, Meter, Note, Pitch, Sharps, Value }

pub table Problem | message: Str {
  bad_note        | "expected a note such as C4/4, F#5/8. or Bb3/2~, or a rest such as r/4"
  bad_length      | "a duration is 1, 2, 4, 8, 16 or 32, with up to two dots"
  bad_clef        | "expected clef treble or clef bass"
  bad_key         | "expected a key such as G, Bb or F#m, with at most seven sharps or flats"
  bad_meter       | "expected a time signature such as 3/4 or 6/8"
  late_setting    | "the clef, key and time have to come before the first note"
  crosses_bar     | "this runs past the end of its bar, so split it there"
  short_bar       | "this bar line isn't at the end of a full bar"
  bad_tie         | "a tie has to lead to a note of the same pitch"
}

pub data Place { line: Int, word: Text }
pub type ParseError = mistake(Problem, Place) | no_notes

pub ParseError is Shown {
  fn text(self) -> Text {
    match self {
      :mistake(problem, place) => "line {place.line}: {place.word}: {problem.message}"
      :no_notes => "there are no notes to draw"
    }
  }
}

data Word { line: Int, text: Str }

fn Word.mistake(self, problem: Problem) -> ParseError {
  :mistake(problem, Place { line: @line, word: @text })
}

type Parser {
  melody: Melody = Melody {},
  length: Length = Length { value: :quarter },  // For a note that doesn't give its own.
  onset: Int = 0,
  is_in_first_bar: Bool = true,
  // Whether these are mistakes depends on what follows them.
  open_tie: ParseError? = none,
  short_bar: ParseError? = none,
}
  claim ties_keep_their_pitch(@melody.notes)
  claim (@open_tie is not none) == (@melody.notes.last() is some(last) and last.is_tied)

// A note that's tied over is drawn with no accidental, so it has to have the pitch that's held.
pub spec fn ties_keep_their_pitch(notes: [Note]) -> Bool {
  every index, note in notes {
    if note.is_tied {
      note.pitch is not none and (index + 1 == notes.size or notes[index + 1].pitch == note.pitch)
    }
  }
}

// A comment that ran on past the end of its line would hide the notes after it.
fn with_line_feeds(text: Str) -> Text {
  text.replace("\r\n", "\n").replace("\r", "\n").replace("\u{2028}", "\n").replace("\u{2029}", "\n")
}

pub fn parse(text: Str) -> Melody {
  claim if succeeds { ties_keep_their_pitch(result.notes) }
  claim if succeeds { result.notes.last() is some(last) and not last.is_tied }

  var parser = Parser {}
  for index, line in with_line_feeds(text).lines() {
    var setting: Word? = none
    for spelling in line.words() {
      if spelling.starts_with("#") { break }
      word = Word { line: index + 1, text: spelling }
      if setting.take() is some(name) {
        parser.set(name, word)
      } else if spelling is "clef" | "key" | "time" {
        setting = word
      } else if spelling == "|" {
        parser.end_bar(word)
      } else {
        parser.add_note(word)
      }
    }

    // A setting's name is never a valid value, so this reports the value that's missing.
    if setting is some(name) { parser.set(name, name) }
  }

  if parser.open_tie is some(mistake) { fail mistake }
  if parser.melody.notes.is_empty() { fail ParseError.no_notes }
  parser.melody
}

fn Parser.set(edit self, name: Word, value: Word) {
  if not @melody.notes.is_empty() { fail name.mistake(:late_setting) }
  edit signature = @melody.signature
  match name.text {
    "clef" => signature.clef = Clef.from_name(value.text) else fail value.mistake(:bad_clef)
    "key" => signature.key = parse_key(value.text) else fail value.mistake(:bad_key)
    else => signature.meter = parse_meter(value.text) else fail value.mistake(:bad_meter)
  }
}

// Bars end by themselves, so a written bar line only checks the count. But the first bar may be a
// pickup, and the last may be short.
fn Parser.end_bar(edit self, word: Word) {
  if @onset == 0 { return }
  if not @is_in_first_bar {
    @short_bar = word.mistake(:short_bar)
    return
  }

  missing = @melody.signature.meter.bar_ticks() - @onset
  for edit note in @melody.notes { note.onset += missing }
  @start_bar()
}

fn Parser.start_bar(edit self) {
  @onset = 0
  @is_in_first_bar = false
}

fn Parser.add_note(edit self, word: Word) {
  if @short_bar is some(mistake) { fail mistake }
  is_tied = word.text.ends_with("~")
  (name, duration) = word.text.trim_suffix("~").cut('/')
  pitch = parse_pitch(name)
  if pitch is none and name != "r" { fail word.mistake(:bad_note) }
  if duration is some(text) {
    @length = parse_length(text) else fail word.mistake(:bad_length)
  }

  if @open_tie is some(mistake) and @melody.notes.last()?.pitch != pitch { fail mistake }
  if is_tied and pitch is none { fail word.mistake(:bad_tie) }
  @open_tie = if is_tied { word.mistake(:bad_tie) } else { none }

  @melody.notes.push(Note { pitch, length: @length, onset: @onset, is_tied })
  @onset += @length.ticks()
  bar_ticks = @melody.signature.meter.bar_ticks()
  if @onset > bar_ticks { fail word.mistake(:crosses_bar) }
  if @onset == bar_ticks { @start_bar() }
}

// Reads a letter and its accidental, such as "F#".
fn parse_name(text: [u8]) -> (Int, Alteration)? {
  letter = try "CDEFGAB".bytes.find(try text.first())
  index = try ["bb", "b", "", "#", "##"].find_where(sign => sign.bytes == text[1..])
  (letter, index - 2)
}

fn parse_pitch(text: [u8]) -> Pitch? {
  octave = try (try text.last()).to_digit(10)
  (letter, alteration) = try parse_name(text[..text.size - 1])
  Pitch { step: Int(octave) * music.letter_count + letter, alteration }
}

fn parse_value(text: Str) -> Value? {
  denominator = try text.parse_digits(10)
  Value.all.first_where(value => value.denominator == denominator)
}

fn parse_length(text: Str) -> Length? {
  digits = text.cut('.').0
  if not text.bytes[digits.size..].all(byte => byte == '.') { return none }
  Length { value: try parse_value(digits), dots: try Dots.of(text.size - digits.size) }
}

fn parse_key(text: Str) -> Sharps? {
  (letter, alteration) = try parse_name(text.trim_suffix("m"))
  music.key_of(letter, alteration, text.ends_with("m"))
}

fn parse_meter(text: Str) -> Meter? {
  (beats, unit) = text.cut('/')
  Meter { beats: try Beats.of(try beats.parse_digits(10)), unit: try parse_value(try unit) }
}
