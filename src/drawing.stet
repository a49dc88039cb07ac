// One line of music, with everything in its place and ready to paint.
import ./beam { Segment }
import ./canvas { Canvas, Rect }
import ./font { Font, Symbol }
import ./glyphs { Glyph }
import ./label { Label }
import ./notation { Event }
import ./numeral { Numeral }
import ./staff { Direction, Staff }
import ./tie { Tie }

pub data Drawing {
  symbols: List<Symbol> = [],
  staff_lines: List<Rect> = [],  // From the top down.
  ledger_lines: List<Rect> = [],
  bar_lines: List<Rect> = [],  // From left to right. The final one is a thin one and a thick one.
  stems: List<Rect> = [],
  beams: List<Segment> = [],
  ties: List<Tie> = [],
  labels: List<Label> = [],
  numerals: List<Numeral> = [],
  baseline: Int = 0,                             // The row just under the labels' capitals.
  leaving_tie: Direction? = none,                // The bend of a tie that goes on to the next line.
  heading_size: ProofOnly<Int> = proof_only(0),  // How many of the symbols come before the music.
}

// The accidentals, noteheads, rests and dots that follow the heading.
pub spec fn Drawing.marks(self) -> [Symbol] {
  @symbols[@heading_size.clamp(0, @symbols.size)..].filter(symbol => not is_flag(symbol.glyph))
}

pub spec fn is_flag(glyph: Glyph) -> Bool {
  glyph is :flag_up | :flag_down | :short_flag_up | :short_flag_down
}

// All that a mark says, wherever it is along the line.
pub spec data Sign { glyph: Glyph, y_in_halves: Int }

pub spec fn signs(marks: [Symbol]) -> [Sign] {
  marks.map(mark => Sign { glyph: mark.glyph, y_in_halves: mark.y_in_halves })
}

spec fn sign_at(staff: Staff, glyph: Glyph, position: Int) -> Sign {
  Sign { glyph, y_in_halves: (4 - position) * staff.space + staff.thickness() }
}

// What has to be drawn for an event, from left to right.
pub spec fn signs_for(staff: Staff, event: Event) -> [Sign] {
  value = event.length.value
  dot = sign_at(staff, :dot, 2 * (event.position else 0).floor_div(2) + 1)
  dots = [dot, dot][..event.length.dots]
  position = event.position
    else return [sign_at(staff, glyphs.rest(value), if value == :whole { 2 } else { 0 })] + dots

  note = [sign_at(staff, glyphs.head(value), position)] + dots
  alteration = event.accidental else return note
  [sign_at(staff, glyphs.accidental(alteration), position)] + note
}

// Whether the marks go from left to right between these columns, each with a white column after it.
pub spec fn are_in_order(font: Font, marks: [Symbol], left: Int, right: Int) -> Bool {
  every index, mark in marks {
    left <= mark.x
      and mark.x + font.width(mark.glyph) < right
      and (index == 0 or marks[index - 1].x + font.width(marks[index - 1].glyph) < mark.x)
  }
}

pub spec fn has_stem(glyph: Glyph) -> Bool { glyph is :half_head | :black_head }

// Whether the stem starts within a quarter of a space of the notehead's middle, and goes on to two
// spaces from there or more: up from the notehead's last columns, or down from its first.
pub spec fn meets(font: Font, stem: Rect, head: Symbol) -> Bool {
  space = font.staff.space
  (above, below) = (head.y_in_halves - 2 * stem.top, 2 * stem.bottom - head.y_in_halves)
  rises = stem.right == head.x + font.width(head.glyph)
    and 2 * below.abs() <= space
    and above >= 4 * space
  falls = stem.left == head.x and 2 * above.abs() <= space and below >= 4 * space
  stem.right - stem.left == font.staff.thickness() and (rises or falls)
}

pub spec fn pair_up(font: Font, stems: [Rect], heads: [Symbol]) -> Bool {
  stems.size == heads.size and every index, stem in stems { meets(font, stem, heads[index]) }
}

// Whether each notehead but a whole note's has a stem that meets it, and there are no other stems.
pub spec fn Drawing.stems_meet_heads(self, font: Font) -> Bool {
  pair_up(font, @stems, @marks().filter(mark => has_stem(mark.glyph)))
}

// The part of the page that this line takes: all of its ink, with a margin above and below.
pub fn Drawing.strip(self, font: Font, page_width: Int) -> Rect {
  staff = font.staff

  // Every strip leaves room for ordinary stems, so that most staves are evenly spaced.
  reserved = 2 * staff.space
  var ink = Rect { left: 0, top: -reserved, right: 0, bottom: staff.height() + reserved }
  for symbol in @symbols { ink = ink.union(font.bounds(symbol)) }
  for stem in @stems { ink = ink.union(stem) }
  for segment in @beams { ink = ink.union(segment.beam.bounds(staff)) }
  for tie in @ties { ink = ink.union(tie.bounds) }
  for label in @labels { ink = ink.union(label.bounds.moved(0, @baseline)) }
  for number in @numerals { ink = ink.union(number.bounds) }

  Rect { left: 0, top: ink.top - staff.space, right: page_width, bottom: ink.bottom + staff.space }
}

pub fn Drawing.paint(self, font: Font, edit strip: Canvas) {
  for line in @staff_lines { strip.fill(line) }
  for line in @ledger_lines { strip.fill(line) }
  for line in @bar_lines { strip.fill(line) }
  for stem in @stems { strip.fill(stem) }
  for symbol in @symbols { font.paint(symbol, edit strip) }
  for segment in @beams { segment.paint(font.staff, edit strip) }
  for tie in @ties { tie.paint(font.staff, edit strip) }
  for label in @labels {
    font.paint_name(label.name, label.bounds.left, @baseline, edit strip)
  }

  for number in @numerals {
    font.paint_number(number.bar, number.bounds.left, number.bounds.bottom, edit strip)
  }
}
