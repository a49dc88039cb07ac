// The conventions in NOTES.md for dots, rests, stems, flags, beams and bar lines.
import random
import ./composer { Piece, Written }
import ./looking { is_flag, is_head, is_head_or_rest, is_rest, layer, staff_end }
import ./notation
import ./page { Page }
import ./parse
import ./samples { any_page }

// Counts lines and spaces from the top line down to the middle of a box.
fn steps_down(staff: Staff, box: Rect) -> Int {
  (box.top + box.bottom - staff.thickness()) / staff.space
}

test "a dot is in its note's space, or in the space above its note's line" (seed: u32) {
  (_, sheet) = any_page(seed)
  staff = sheet.font.staff
  for line in sheet.lines {
    notes = line.symbols.filter(is_head_or_rest)
    for dot in line.symbols.filter(symbol => symbol.glyph == :dot) {
      note = notes.last_where(note => note.x < dot.x) else panic("a dot follows a note")
      steps = if is_rest(note) { 4 } else { steps_down(staff, sheet.font.bounds(note)) }
      line_above = (steps - 1).floor_div(2) * staff.space
      box = sheet.font.bounds(dot)
      expect line_above + staff.thickness() < box.top and box.bottom < line_above + staff.space
    }
  }
}

fn only_line(text: Str, space: Int) -> (Page, Drawing) {
  sheet = Page(parse.parse(text), Staff { space }, 100 * space)
  expect sheet.lines.size == 1
  (sheet, sheet.lines[0])
}

test "a whole rest hangs from the second line down, and a half rest sits on the middle one" {
  space = each(4..=16)
  (sheet, line) = only_line("r/1 | r/2 r/4 r/8 r/16 r/32", space)
  boxes = line.symbols.filter(is_rest).map(rest => sheet.font.bounds(rest))
  (second, middle) = (line.staff_lines[1], line.staff_lines[2])
  (whole, half) = (boxes[0], boxes[1])
  expect second.top <= whole.top <= second.bottom < whole.bottom < middle.top
  expect second.bottom < half.top < middle.top <= half.bottom <= middle.bottom

  // The others cross the middle line.
  expect boxes[2..].all(box => box.top < middle.top and middle.bottom < box.bottom)
}

data StemmedNote { head: Rect, stem: Rect }

fn StemmedNote.points_up(self) -> Bool { @stem.top < @head.top }

// The notes that share each beam, and each other note that has a stem.
fn stem_groups(sheet: Page, line: Drawing) -> List<List<StemmedNote>> {
  var groups = List<List<StemmedNote>>(), last_x = 0
  for stem in line.stems.sorted_by(stem => stem.left) {
    symbol = line.symbols.last_where(symbol => is_head(symbol) and symbol.x <= stem.left)
    head = sheet.font.bounds(symbol else panic("a stem has a notehead"))
    if not line.beams.any(bar => bar.left <= last_x and stem.left < bar.right) { groups.push([]) }
    groups[groups.size - 1].push(StemmedNote { head, stem })
    last_x = stem.left
  }

  groups
}

test "stems point toward the middle line from their farthest note, and down if it's a draw" (
  seed: u32,
) {
  (_, sheet) = any_page(seed)
  for line in sheet.lines {
    for group in stem_groups(sheet, line) {
      depths = group.map(note => steps_down(sheet.font.staff, note.head) - 4)
      is_up = depths.any(low => depths.all(other => low > -other))
      for note in group {
        expect note.points_up() == is_up
        expect if is_up {
          note.stem.right == note.head.right
        } else {
          note.stem.left == note.head.left
        }

        // However far out its note is, a stem gets to about the middle line.
        (middle, reach) = (line.staff_lines[2], sheet.font.staff.space)
        expect if is_up {
          note.stem.top < middle.bottom + reach
        } else {
          note.stem.bottom > middle.top - reach
        }
      }
    }
  }
}

test "a stem on the middle line points down, and so do stems that are as far above as below" {
  (sheet, line) = only_line("A4/4 B4 C5 G4/8 D5 | G4 C5", 6)
  expect stem_groups(sheet, line).flatten().map(note => note.points_up())
    == [true, false, false, false, false, true, true]
}

test "a lone stem ends three and a half spaces from its note, and one more for each extra flag" {
  (sheet, line) = only_line("G4/4 D5/8 r G4/16 r D5/32", 8)
  for index, note in stem_groups(sheet, line).flatten() {
    tip = if note.points_up() { note.stem.top } else { note.stem.bottom }
    halves = (2 * tip - note.head.top - note.head.bottom).abs()
    expect (halves - 8 * [7, 7, 9, 11][index]).abs() <= 1
  }
}

test "a ledger line sticks out as far on both sides of its notehead" {
  (sheet, line) = only_line(each("C4/1", "A5/2", "C4/8"), 10)
  head = sheet.font.bounds(line.symbols.first_where(is_head) else panic("there's a note"))
  expect line.ledger_lines.map(rect => (rect.left, rect.right)) == [(head.left - 4, head.right + 4)]
}

test "a beam makes way for a tall accidental on its second note" {
  text = each("C4/8 Bbb4", "G3/16 Dbb5", "A3/16 Abb5", "C4/16 Fbb5")
  (sheet, line) = only_line(text, each(4..=12))
  sign = line.symbols.first_where(symbol => symbol.glyph == :double_flat) else panic("it's shown")
  box = sheet.font.bounds(sign)
  beams = layer(sheet, line, Drawing { beams: line.beams })
  for x in box.left..box.right {
    for y in box.top - sheet.font.staff.clearance()..box.bottom { expect beams.ink(x, y) == 0 }
  }
}

test "flags hang from the tip of their stem toward its note, a space apart" {
  space = each(4..=12)
  (sheet, line) = only_line("G4/8 r G4/16 r G4/32 r D5/8 r D5/16 r D5/32", space)
  for index, note in stem_groups(sheet, line).flatten() {
    flags = line.symbols.filter(flag => is_flag(flag) and flag.x == note.stem.left)
    expect flags.size == 1 + index % 3
    for number, flag in flags {
      box = sheet.font.bounds(flag)
      from_tip = if note.points_up() {
        box.top - note.stem.top
      } else {
        note.stem.bottom - box.bottom
      }

      expect (from_tip - number * space).abs() <= 1
      expect note.stem.top - 1 <= box.top and box.bottom <= note.stem.bottom + 1
    }
  }
}

test "on the smallest staff, a flag stops short of the notehead above it" {
  (sheet, line) = only_line("C5/8", 4)
  [.., head, flag] = line.symbols[..] else panic("there's a note")
  expect sheet.font.bounds(head).bottom < sheet.font.bounds(flag).top
}

test "no flag touches its notehead, at any pitch or size" {
  (space, denominator) = (each(4..=24), each(8, 16, 32))
  var text = ""
  for step in 0..70 {
    text.add("{Char("CDEFGAB"[step % 7])}{step / 7}/{denominator} r ")
  }

  sheet = Page(parse.parse(text), Staff { space }, 100 * space)
  for line in sheet.lines {
    heads = line.symbols.filter(is_head).map(head => sheet.font.bounds(head))
    for flag in line.symbols.filter(is_flag) {
      expect heads.all(head => head.is_apart_from(sheet.font.bounds(flag)))
    }
  }
}

// Shows each beamed note as the way that its stubs point, or as an o if it has none.
fn stubs(text: Str) -> Text {
  (_, line) = only_line(text, 6)
  line.stems
    .map(stem => {
      bars = line.beams.filter(
        bar => line.stems.filter(other => bar.left <= other.left < bar.right) == [stem]
      )
      if bars.is_empty() { return "o" }
      expect bars.all(bar => bar.right - bar.left == stem.width() + 6)  // It sticks out by a space.
      bars.map(bar => if bar.left < stem.left { "<" } else { ">" }).join("")
    })
    .join(" ")
}

test stubs {
  "C5/8. C5/16"                      => "o <"
  "C5/16 C5/8 C5/16"                 => "> o <"
  "C5/8.. C5/32 C5/32 C5/8.."        => "o << >> o"
  "time 6/8 C5/8. C5/16 C5/8"        => "o < o"
  "time 6/8 C5/8 C5/16 C5/8."        => "o > o"
  "time 6/8 r/16 C5/16 C5/8 C5/16 r" => "> o <"
  "time 6/8 C5/16 C5/8 | C5/4."      => "> o o"
  "time 6/8 C5/8 C5/16 C5/8 | C5/4." => "o < o o"
  "C5/16. C5/32 C5/8"                => "o < o"
  "C5/16 C5/32 C5/16. C5/16"         => "o > o o"
  "time 6/8 C5/8. C5/32 C5/8"        => "o >> o"
  "C5/16 C5/32 C5/8 C5/32"           => "o < o <<"
}

test "a bar of 7/8 has its signatures, its accidentals, three beamed pairs and a rest" {
  text = "clef bass key Cm time 7/8 C3/8 Eb3 E3 G3 Bbb2/8.. F##3/32 r/8 |"
  (sheet, line) = only_line(text, Staff.fit(28).space)
  expect sheet.font.staff.height() == 25
  expect line.symbols.map(symbol => symbol.glyph.name).join(" ")
    == "bass_clef flat flat flat seven eight black_head black_head natural black_head black_head "
      + "double_flat black_head dot dot double_sharp black_head eighth_rest"
  expect stem_groups(sheet, line).map(group => group.size) == [2, 2, 2]
  expect stubs(text) == "o o o o o <<"
}

// One long bar of short notes has rhythms that the usual made-up melodies seldom do.
test "wherever a beam has a second or third bar, it has the ones before that too" (seed: u32) {
  var rng = random.new(seed), text = "time 99/{each(4, 8)}"
  for _ in 0..56 {
    text.add(" {["G4", "C5"][rng.below(2)]}/{8 << rng.below(3)}{["", "", ".", ".."][rng.below(4)]}")
  }

  for line in Page(parse.parse(text), Staff { space: 6 }, 120 + rng.below(500)).lines {
    for inner in line.beams.filter(segment => segment.bar != segment.beam.bar_for_flag(0)) {
      outer = line.beams.filter(segment => segment.bar == inner.bar + inner.beam.direction.sign)
      expect outer.any(segment => segment.left <= inner.left and inner.right <= segment.right)
    }
  }
}

// Where each beat that's beamed by itself starts in the bar.
fn beat_starts(beats: Int, unit: Int) -> List<Int> {
  (bar, tick) = (beats * 128 / unit, 128 / unit)
  step = if unit <= 4 { 32 } else if beats % 3 == 0 { 3 * tick } else { 2 * tick }
  List.filled_by(if unit <= 4 { bar / step } else { max(bar / step, 1) }, index => index * step)
}

fn is_short(note: Written) -> Bool { note.pitch is not none and note.denominator >= 8 }

// Whether each note should share a beam with the next, if they're on one line.
fn expected_joins(piece: Piece) -> List<Bool> {
  (notes, starts) = (piece.notes, composer.onsets(piece))
  beats = beat_starts(piece.meter.0, piece.meter.1)
  var joins = List.filled_by(notes.size, at => {
    not notes[at].ends_bar
      and is_short(notes[at])
      and is_short(notes[at + 1])
      and not beats.any(beat => starts[at] < beat <= starts[at + 1])
  })

  if piece.meter is (4, 4) | (_, 2) {
    for at in 0..notes.size - 3 {
      are_eighths =
        notes[at..at + 4].all(note => is_short(note) and note.denominator == 8 and note.dots == 0)
      if are_eighths and starts[at] % 64 == 0 { joins[at..at + 3].fill(true) }
    }
  }

  joins
}

test "beams follow the beats, and a line ends at the best break that it has" (seed: u32) {
  (piece, sheet) = any_page(seed)
  joins = expected_joins(piece)
  var done = 0
  for line in sheet.lines {
    notes = line.symbols.filter(is_head_or_rest)
    for at in 0..notes.size - 1 {
      (left, right) = (sheet.font.bounds(notes[at]), sheet.font.bounds(notes[at + 1]))
      is_joined = line.beams.any(bar => bar.left < left.right and right.left < bar.right)
      expect is_joined == joins[done + at]
    }

    // A bar or a beam is only split on a line that has nowhere else to end.
    end = done + notes.size
    if not piece.notes[end - 1].ends_bar {
      expect piece.notes[done..end].all(note => not note.ends_bar)
    }

    // Nor can it end at a note whose later name wouldn't fit there at its beat.
    for at in done..end {
      if joins[at] or not joins[end - 1] { continue }
      melody = parse.parse(piece.text)
      events = notation.notate(melody, piece.number_every)
      start = Heading(sheet.font, melody.signature, sheet.font.staff.space, done == 0).end
      expect piece.names.any(name => name.note == at and name.delay > 0)
      expect fitting.unstretched_width(sheet.font, events[done..at + 1]) > staff_end(line) - start
    }

    done = end
  }
}

test "bar lines span the staff, the last is double, and other lines reach the margin" (seed: u32) {
  (piece, sheet) = any_page(seed)
  staff = sheet.font.staff
  var bar_lines = List<Rect>()
  for index, line in sheet.lines {
    expect staff_end(line) == sheet.width - staff.space or index + 1 == sheet.lines.size
    bar_lines.append(line.bar_lines)
  }

  expect bar_lines.size == piece.notes.count(note => note.ends_bar) + 1
  expect bar_lines.all(rect => rect.top == 0 and rect.bottom == staff.height())
  [.., thin, thick] = bar_lines[..] else panic("the last bar line is double")
  expect bar_lines[..bar_lines.size - 1].all(rect => rect.width() == staff.thickness())
  expect thin.right < thick.left and thick.width() > thin.width()
  expect thick.right == staff_end(sheet.lines[sheet.lines.size - 1])
}
