// Helps tests to look at a page: its symbols by their names, and its ink by the pixel.
import ./canvas { Canvas, Rect }
import ./drawing { Drawing }
import ./font { Symbol }
import ./page { Page }

pub fn is_head(symbol: Symbol) -> Bool { symbol.glyph.name.ends_with("_head") }
pub fn is_rest(symbol: Symbol) -> Bool { symbol.glyph.name.ends_with("_rest") }
pub fn is_head_or_rest(symbol: Symbol) -> Bool { is_head(symbol) or is_rest(symbol) }
pub fn is_flag(symbol: Symbol) -> Bool { symbol.glyph.name.contains("flag") }

// Just the staff, ledger and bar lines.
pub fn lines_of(line: Drawing) -> Drawing {
  Drawing {
    staff_lines: line.staff_lines,
    ledger_lines: line.ledger_lines,
    bar_lines: line.bar_lines,
  }
}

// The parts of a line that would move if its notes did, in a form that can be compared.
pub fn music_of(line: Drawing) -> (List<Symbol>, List<List<Rect>>) {
  (line.symbols, [line.staff_lines, line.ledger_lines, line.bar_lines, line.stems])
}

// The column just past the staff.
pub fn staff_end(line: Drawing) -> Int { line.staff_lines[0].right }

// Paints just some parts of a line. It doesn't call Drawing.paint, since the page is checked
// against it.
pub fn layer(sheet: Page, line: Drawing, parts: Drawing) -> Canvas {
  var strip = Canvas(line.strip(sheet.font, sheet.width))
  for tie in parts.ties { tie.paint(sheet.font.staff, edit strip) }
  for segment in parts.beams { segment.paint(sheet.font.staff, edit strip) }
  for symbol in parts.symbols { sheet.font.paint(symbol, edit strip) }
  for rect in parts.stems + parts.staff_lines + parts.ledger_lines + parts.bar_lines {
    strip.fill(rect)
  }

  for label in parts.labels {
    sheet.font.paint_name(label.name, label.bounds.left, line.baseline, edit strip)
  }

  for number in parts.numerals {
    sheet.font.paint_number(number.bar, number.bounds.left, number.bounds.bottom, edit strip)
  }

  strip
}

// The smallest box that holds all of the ink in an area.
pub fn ink_in(image: Canvas, area: Rect) -> Rect? {
  var found: Rect? = none
  for y in area.top..area.bottom {
    for x in area.left..area.right {
      pixel = Rect { left: x, top: y, right: x + 1, bottom: y + 1 }
      if image.ink(x, y) > 0 { found = (found else pixel).union(pixel) }
    }
  }

  found
}

// The ink that the finished strip has beyond these parts, and a box for each run of its columns.
pub fn added_ink(sheet: Page, line: Drawing, parts: Drawing) -> (Canvas, List<Rect>) {
  (strip, music) = (sheet.paint(line), layer(sheet, line, parts))
  var added = Canvas(strip.bounds), columns = List<Rect>()
  for x in 0..sheet.width {
    for y in strip.bounds.top..0 {
      if music.ink(x, y) == 0 { added.darken(x, y, strip.ink(x, y)) }
    }

    column =
      ink_in(added, Rect { left: x, top: strip.bounds.top, right: x + 1, bottom: 0 }) else continue
    if edit columns.last() is some(last) and last.right == x {
      last = last.union(column)
    } else {
      columns.push(column)
    }
  }

  (added, columns)
}

// Which of the shapes this ink is, when it stands on the baseline.
pub fn recognize(shapes: [Canvas], strip: Canvas, box: Rect, baseline: Int) -> Int {
  var seen = List<u8>()
  for y in box.top..box.bottom {
    for x in box.left..box.right { seen.push(strip.ink(x, y)) }
  }

  place = box.moved(-box.left, -baseline)
  shapes.find_where(shape => shape.bounds == place and shape.pixels == seen)
    else panic("the ink is one character")
}
