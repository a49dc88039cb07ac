// Reads a melody from the text format that README.md describes.
import ./music {
  Alteration, Beats, Chord, Clef, Dots, Length, Melody, Meter, Note, Pitch, Sharps, Value,
}

pub table Problem | message: Str {
  bad_note        | "expected a note such as C4/4, F#5/8. or Bb3/2~, or a rest such as r/4"
  early_sharp     | "a sharp goes after its letter, as in F#4 or G##4"
  bad_length      | "a duration is 1, 2, 4, 8, 16 or 32, with up to two dots"
  bad_clef        | "expected clef treble or clef bass"
  bad_key         | "expected a key such as G, Bb or F#m, with at most seven sharps or flats"
  bad_meter       | "expected a time signature such as 3/4 or 6/8"
  late_setting    | "the clef, key and time have to come before the first note"
  crosses_bar     | "this runs past the end of its bar, so split it there"
  short_bar       | "this bar line isn't at the end of a full bar"
  empty_bar       | "there's no note or rest between this bar line and the last"
  long_bar        | "there's more than one bar between this bar line and the last"
  bad_tie         | "a tie has to lead to a note of the same pitch"
  bad_name        | "expected a chord name of up to 24 characters, such as [Em], [D7/F#] or [N.C.]"
  bad_beat        | "expected a whole or half beat, such as @3 or @2.5"
  beat_off_note   | "this beat doesn't fall within the next note or rest"
  early_name      | "a chord name has to start later than the one before it"
  stray_name      | "this chord name has no note or rest to start on"
}

pub type ParseError = mistake(Problem, line: Int, word: Text) | no_notes

pub ParseError is Shown {
  fn text(self) -> Text {
    match self {
      :mistake(problem, line, word) => "line {line}: {word}: {problem.message}"
      :no_notes => "there are no notes to draw"
    }
  }
}

// A piece of the melody's text between blanks, and the number of the line that it's on.
data Word { line: Int, text: Str }

fn Word.mistake(self, problem: Problem) -> ParseError { :mistake(problem, @line, @text) }

// A chord name that isn't on its note yet. Its beat is in half beats since the downbeat.
data Cue { name: Text, half_beats: Int?, note: Int, word: Word }

// A `|` in the text: the line that it's on, and how many notes and rests came before it.
data WrittenBarLine { line: Int, notes: Int }

type Parser {
  melody: Melody = Melody {},
  length: Length = Length { value: :quarter },  // For a note that doesn't give its own.
  onset: Int = 0,
  is_in_first_bar: Bool = true,
  last_bar_line: WrittenBarLine? = none,
  // Whether these are mistakes depends on what follows them.
  open_tie: ParseError? = none,
  short_bar: ParseError? = none,
  cues: List<Cue> = [],
}
  claim ties_keep_their_pitch(@melody.notes)
  claim every note in @melody.notes { has_chords_in_order(note) }
  claim (@open_tie is not none) == (@melody.notes.last() is some(last) and last.is_tied)

// A note that's tied over is drawn with no accidental, so it has to have the pitch that's held.
pub spec fn ties_keep_their_pitch(notes: [Note]) -> Bool {
  every index, note in notes {
    if note.is_tied {
      note.pitch is not none and (index + 1 == notes.size or notes[index + 1].pitch == note.pitch)
    }
  }
}

// Whether each of the note's chords starts while it lasts, and later than the one before.
pub spec fn has_chords_in_order(note: Note) -> Bool {
  every index, chord in note.chords {
    0 <= chord.delay < note.length.ticks()
      and (index == 0 or note.chords[index - 1].delay < chord.delay)
  }
}

// A comment that ran on past the end of its line would hide the notes after it.
fn with_line_feeds(text: Str) -> Text {
  text.replace("\r\n", "\n").replace("\r", "\n").replace("\u{2028}", "\n").replace("\u{2029}", "\n")
}

// A note such as #F4 would otherwise start a comment, and hide the rest of its line.
fn has_early_sharp(word: [u8]) -> Bool {
  word is ['#', 'A'..='G', '0'..='9', ..] | ['#', '#', 'A'..='G', '0'..='9', ..]
}

pub fn parse(text: Str) -> Melody {
  claim if succeeds { ties_keep_their_pitch(result.notes) }
  claim if succeeds { result.notes.last() is some(last) and not last.is_tied }
  claim if succeeds {
    every note in result.notes { has_chords_in_order(note) }
  }

  source = with_line_feeds(text)
  var parser = Parser {}
  for index, line in source.lines() {
    var setting: Word? = none
    for spelling in line.words() {
      word = Word { line: index + 1, text: spelling }
      if has_early_sharp(spelling) { fail word.mistake(:early_sharp) }
      if spelling.starts_with("#") { break }
      if setting.take() is some(keyword) {
        parser.set(keyword, word)
      } else if spelling is "clef" | "key" | "time" {
        setting = word
      } else if spelling == "|" {
        parser.add_bar_line(word)
      } else if spelling.starts_with("[") {
        parser.add_cue(word)
      } else {
        parser.add_note(word)
      }
    }

    // A setting's keyword is never a valid value, so this reports the value that's missing.
    if setting is some(keyword) { parser.set(keyword, keyword) }
  }

  if parser.open_tie is some(mistake) { fail mistake }
  parser.start_chords()
  if parser.cues.first() is some(cue) { fail cue.word.mistake(:stray_name) }
  if parser.melody.notes.is_empty() { fail ParseError.no_notes }
  parser.melody
}

fn Parser.set(edit self, keyword: Word, value: Word) {
  if not @melody.notes.is_empty() { fail keyword.mistake(:late_setting) }
  edit signature = @melody.signature
  match keyword.text {
    "clef" => signature.clef = Clef.from_name(value.text) else fail value.mistake(:bad_clef)
    "key" => signature.key = parse_key(value.text) else fail value.mistake(:bad_key)
    else => signature.meter = parse_meter(value.text) else fail value.mistake(:bad_meter)
  }
}

// Bars end by themselves, so a written bar line only checks the count. But the first bar may be a
// pickup, and the last may be short.
fn Parser.add_bar_line(edit self, word: Word) {
  @check_since_last_bar_line(word)
  @last_bar_line = WrittenBarLine { line: word.line, notes: @melody.notes.size }
  if @onset > 0 {
    if @is_in_first_bar { @make_pickup() } else { @short_bar = word.mistake(:short_bar) }
  }
}

// Two bar lines on one line of text have just one bar between them.
fn Parser.check_since_last_bar_line(self, word: Word) {
  if @last_bar_line is some(last) and last.line == word.line {
    between = @melody.notes[last.notes..]
    if between.is_empty() { fail word.mistake(:empty_bar) }
    if between[1..].any(note => note.onset == 0) { fail word.mistake(:long_bar) }
  }
}

// Moves the notes so far to the end of their bar, and ends it.
fn Parser.make_pickup(edit self) {
  missing = @melody.signature.meter.bar_ticks() - @onset
  for edit note in @melody.notes { note.onset += missing }
  @start_bar()
  @start_chords()
}

fn Parser.start_bar(edit self) {
  @onset = 0
  @is_in_first_bar = false
}

fn Parser.add_note(edit self, word: Word) {
  if @short_bar is some(mistake) { fail mistake }
  is_tied = word.text.ends_with("~")
  (pitch_text, duration) = word.text.trim_suffix("~").cut('/')
  pitch = parse_pitch(pitch_text)
  if pitch is none and pitch_text != "r" { fail word.mistake(:bad_note) }
  if duration is some(text) {
    @length = parse_length(text) else fail word.mistake(:bad_length)
  }

  if @open_tie is some(mistake) and @melody.notes.last()?.pitch != pitch { fail mistake }
  if is_tied and pitch is none { fail word.mistake(:bad_tie) }
  @open_tie = if is_tied { word.mistake(:bad_tie) } else { none }

  @melody.notes.push(Note { pitch, length: @length, onset: @onset, is_tied })
  @onset += @length.ticks()
  bar_ticks = @melody.signature.meter.bar_ticks()
  if @onset > bar_ticks { fail word.mistake(:crosses_bar) }
  if @onset == bar_ticks { @start_bar() }

  // The first bar's beats aren't known until it ends, since it may be a pickup.
  if not @is_in_first_bar { @start_chords() }
}

fn Parser.add_cue(edit self, word: Word) {
  from word

  inside = word.text.trim_prefix("[").strip_suffix("]") else fail word.mistake(:bad_name)
  (name, beat) = inside.cut('@')
  if not is_chord_name(name) { fail word.mistake(:bad_name) }
  half_beats = beat.map(text => parse_beat(text) else fail word.mistake(:bad_beat))
  @cues.push(Cue { name, half_beats, note: @melody.notes.size, word })
}

// Puts each name on its note, if that has been read.
fn Parser.start_chords(edit self) {
  half_beat = @melody.signature.meter.unit_ticks() / 2
  var started = 0
  for cue in @cues {
    edit note = @melody.notes.get(cue.note) else break
    delay = cue.half_beats.map(count => count * half_beat - note.onset) else 0
    if not 0 <= delay < note.length.ticks() { fail cue.word.mistake(:beat_off_note) }
    if note.chords.last() is some(last) and delay <= last.delay {
      fail cue.word.mistake(:early_name)
    }

    note.chords.push(Chord { name: cue.name, delay })
    started += 1
  }

  @cues.remove_range(0, started)
}

const max_name_size = 24

// Each comes before any shorter one that it starts with.
const qualities = "maj m dim aug sus add 6/9 0 1 2 3 4 5 6 7 8 9 # b + ( )"

fn is_chord_name(text: Str) -> Bool {
  if text == "N.C." { return true }
  if text.size > max_name_size { return false }
  var rest = after_root(text) else return false
  while qualities.words().first_where(quality => rest.starts_with(quality)) is some(quality) {
    rest = rest[quality.size..]
  }

  bass = rest.strip_prefix("/") else return rest.is_empty()
  after_root(bass) is some(extra) and extra.is_empty()
}

// What follows a letter and its sharp or flat, if the text starts with those.
fn after_root(text: [u8]) -> [u8]? {
  match text {
    ['A'..='G', '#' | 'b', ..] => text[2..]
    ['A'..='G', ..] => text[1..]
    else => none
  }
}

// Returns the half beats from the downbeat to a beat such as "3" or "2.5".
fn parse_beat(text: Str) -> Int? {
  (whole, fraction) = text.cut('.')
  halves = 2 * (try Beats.of(try whole.parse_digits(10)) - 1)
  digits = fraction else return halves
  if digits.is_empty() or not digits.bytes[1..].all(digit => digit == '0') { return none }
  match digits[0] {
    '0' => halves
    '5' => halves + 1
    else => none
  }
}

// Reads a pitch without its octave, such as "F#".
fn parse_letter_and_accidental(text: [u8]) -> (Int, Alteration)? {
  letter = try "CDEFGAB".bytes.find(try text.first())
  index = try ["bb", "b", "", "#", "##"].find_where(sign => sign.bytes == text[1..])
  (letter, index - 2)
}

fn parse_pitch(text: [u8]) -> Pitch? {
  octave = try (try text.last()).to_digit(10)
  (letter, alteration) = try parse_letter_and_accidental(text[..text.size - 1])
  Pitch { step: Int(octave) * music.letter_count + letter, alteration }
}

fn parse_value(text: Str) -> Value? {
  denominator = try text.parse_digits(10)
  Value.all.first_where(value => value.denominator == denominator)
}

fn parse_length(text: Str) -> Length? {
  digits = text.cut('.').0
  if not text.bytes[digits.size..].all(byte => byte == '.') { return none }
  Length { value: try parse_value(digits), dots: try Dots.of(text.size - digits.size) }
}

fn parse_key(text: Str) -> Sharps? {
  (letter, alteration) = try parse_letter_and_accidental(text.trim_suffix("m"))
  music.key_of(letter, alteration, text.ends_with("m"))
}

fn parse_meter(text: Str) -> Meter? {
  (beats, unit) = text.cut('/')
  Meter { beats: try Beats.of(try beats.parse_digits(10)), unit: try parse_value(try unit) }
}
