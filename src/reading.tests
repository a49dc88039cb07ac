// A sight-reader, who knows the rules of notation and nothing of how the page was made, reads each
// made-up melody back from its page.
import ./canvas { Canvas, Rect }
import ./composer { Written }
import ./drawing { Drawing }
import ./font { Symbol }
import ./looking { is_flag, is_head, layer, lines_of }
import ./page { Page }
import ./samples { any_page }

const accidentals = ["double_flat", "flat", "natural", "sharp", "double_sharp"]
const rests = ["whole", "half", "quarter", "eighth", "sixteenth", "thirty_second"]
const digits = ["zero", "one", "two", "three", "four", "five", "six", "seven", "eight", "nine"]

type SightReader {
  notes: List<Written> = [],
  meter: (Int, Int) = (0, 0),
  top_line_step: Int = 0,
  key: [Int; 7] = [0; 7],
  in_this_bar: Map<Int, Int> = Map(),
}

// Counts lines and spaces from the top line down to a symbol.
fn steps_down(sheet: Page, line: Drawing, symbol: Symbol) -> Int {
  halves = symbol.y_in_halves - line.staff_lines[0].top - line.staff_lines[0].bottom
  expect halves % sheet.font.staff.space == 0
  halves / sheet.font.staff.space
}

// Just beside a notehead, the reader has to see every line out to it, and none beyond it.
fn expect_ledger_lines(strip: Canvas, space: Int, head: Rect, steps: Int) {
  for number in min(steps / 2, 0) - 1..=max(steps / 2, 4) + 1 {
    is_needed = min(steps, 0) <= 2 * number <= max(steps, 8)
    is_drawn = [head.left - 1, head.left, head.right - 1, head.right].all(
      x => strip.ink(x, number * space) == 255
    )
    expect is_drawn == is_needed
  }
}

fn denominator_of(line: Drawing, name: Str, head: Rect) -> Int {
  if name == "whole_head" { return 1 }
  if name == "half_head" { return 2 }
  stem = line.stems.first_where(stem => head.left <= stem.left < head.right) else panic("no stem")
  flags = line.symbols.count(symbol => is_flag(symbol) and symbol.x == stem.left)
  4 << (flags + line.beams.count(segment => segment.left <= stem.left < segment.right))
}

fn SightReader.read_line(edit self, sheet: Page, line: Drawing, key_size: Int) {
  strip = layer(sheet, line, lines_of(line))
  symbols = line.symbols.sorted_by(symbol => symbol.x)

  // A treble clef marks G4, and a bass clef marks F3.
  clef_step = if symbols[0].glyph == :treble_clef { 32 } else { 24 }
  @top_line_step = clef_step + steps_down(sheet, line, symbols[0])
  @key = [0; 7]
  for symbol in symbols[1..1 + key_size] {
    letter = (@top_line_step - steps_down(sheet, line, symbol)) % 7
    @key[letter] = if symbol.glyph == :sharp { 1 } else { -1 }
  }

  var accidental: (Int, Int)? = none, last_x = 0, read_up_to = 0
  for symbol in symbols[1 + key_size..] {
    (name, box) = (symbol.glyph.name, sheet.font.bounds(symbol))
    @pass_bar_lines(line, read_up_to, symbol.x)
    read_up_to = symbol.x
    if digits.find(name) is some(digit) {
      steps = steps_down(sheet, line, symbol)
      expect steps is 2 | 6
      edit number = if steps == 2 { @meter.0 } else { @meter.1 }
      number = 10 * number + digit
    } else if accidentals.find(name) is some(index) {
      accidental = (@top_line_step - steps_down(sheet, line, symbol), index - 2)
    } else if name == "dot" {
      @notes[@notes.size - 1].dots += 1
    } else if rests.find(name.trim_suffix("_rest")) is some(index) {
      @notes.push(Written { pitch: none, denominator: 1 << index })
    } else if is_head(symbol) {
      steps = steps_down(sheet, line, symbol)
      expect_ledger_lines(strip, sheet.font.staff.space, box, steps)
      is_held = @pass_over(line, last_x, symbol.x)
      pitch = @play(@top_line_step - steps, accidental.take(), is_held)
      denominator = denominator_of(line, name, box)
      @notes.push(Written { pitch, denominator })
      last_x = symbol.x
    }
  }

  @pass_bar_lines(line, read_up_to, sheet.width)
  _ = @pass_over(line, last_x, sheet.width)
}

fn SightReader.pass_bar_lines(edit self, line: Drawing, from: Int, to: Int) {
  if line.bar_lines.any(rect => from < rect.left < to) {
    @in_this_bar.clear()
    @notes[@notes.size - 1].ends_bar = true
  }
}

// Takes in the ties between two columns, and returns whether there's a tie.
fn SightReader.pass_over(edit self, line: Drawing, from: Int, to: Int) -> Bool {
  has_tie = line.ties.any(tie => from < tie.bounds.left < to)
  if from == 0 {
    expect has_tie == (@notes.last()?.is_tied == true)  // A split tie shows on both lines.
  } else if has_tie {
    @notes[@notes.size - 1].is_tied = true
  }

  has_tie
}

fn SightReader.play(edit self, step: Int, accidental: (Int, Int)?, is_held: Bool) -> (Int, Int) {
  if accidental is some((marked, alteration)) { @in_this_bar[marked] = alteration }
  if is_held and @notes.last()?.pitch is some((_, alteration)) { return (step, alteration) }
  (step, @in_this_bar.get(step) else @key[step % 7])
}

test "every pitch, duration, tie and bar line reads back as it was written" (seed: u32) {
  (piece, sheet) = any_page(seed)
  var reader = SightReader {}
  for line in sheet.lines { reader.read_line(sheet, line, piece.key.abs()) }
  expect reader.notes == piece.notes
  expect reader.meter == piece.meter
}
