// The rules in NOTES.md, checked on whole pages of made-up melodies.
import ./canvas { Canvas, Rect }
import ./drawing { Drawing }
import ./glyphs { Glyph }
import ./looking { is_flag, is_head, layer, lines_of, staff_end }
import ./page { Page }
import ./png { decode_grays }
import ./samples { any_page }
import ./staff { Direction, Staff }
import ./tie { Tie }

fn Canvas.darkest_in(self, area: Rect) -> u8 {
  var darkest = u8(0)
  for y in area.top..area.bottom {
    for x in area.left..area.right { darkest = max(darkest, @ink(x, y)) }
  }

  darkest
}

// Whether any of this layer's ink in `area` is on or next to the other's, even diagonally.
fn Canvas.touches(self, other: Canvas, area: Rect) -> Bool {
  for y in area.top..area.bottom {
    for x in area.left..area.right {
      around = Rect { left: x - 1, top: y - 1, right: x + 2, bottom: y + 2 }
      if @ink(x, y) > 0 and other.darkest_in(around) > 0 { return true }
    }
  }

  false
}

// The other tests look at layers, so this is what makes them true of the file.
test "the saved page has each line in order, with all of its layers and nothing else" (seed: u32) {
  (_, sheet) = any_page(seed)
  var file = List<u8>()
  sheet.write_png(bytes => file.extend(bytes))

  var expected = List<u8>()
  for line in sheet.lines {
    for ink in layer(sheet, line, line).pixels { expected.push(255 - ink) }
  }

  expect file.be32(16) == u32(sheet.width)
  expect decode_grays(file) == expected
}

test "staff lines are solid, equally thick and evenly spaced, inside white margins" (seed: u32) {
  (_, sheet) = any_page(seed)
  (space, thickness) = (sheet.font.staff.space, sheet.font.staff.thickness())
  for line in sheet.lines {
    expect line.staff_lines.size == 5
    expect line.ledger_lines.all(rect => rect.height() == thickness < rect.width())
    strip = sheet.paint(line)
    all = strip.bounds
    for y in all.top..all.bottom {
      if 0 <= y < 5 * space and y % space < thickness {
        for x in space..staff_end(line) { expect strip.ink(x, y) == 255 }
      } else {
        expect strip.ink(space, y) == 0
      }
    }

    expect strip.darkest_in(Rect { ..all, right: space }) == 0
    expect strip.darkest_in(Rect { ..all, left: all.right - space }) == 0
    expect strip.darkest_in(Rect { ..all, bottom: all.top + space }) == 0
    expect strip.darkest_in(Rect { ..all, top: all.bottom - space }) == 0
  }
}

test "every stem meets its notehead and each bar of its beam, and ends inside the beam" (
  seed: u32,
) {
  (_, sheet) = any_page(seed)
  for line in sheet.lines {
    heads = line.symbols.filter(symbol => is_head(symbol) and symbol.glyph != :whole_head)
    expect heads.size == line.stems.size
    head_layer = layer(sheet, line, Drawing { symbols: heads })
    for index, stem in line.stems {
      head = sheet.font.bounds(heads[index])
      expect stem.left == head.left or stem.right == head.right
      expect head_layer.darkest_in(stem) >= 128
    }

    beam_layer = layer(sheet, line, Drawing { beams: line.beams })
    for segment in line.beams {
      var bar = Canvas(Rect { ..head_layer.bounds, left: segment.left, right: segment.right })
      segment.paint(sheet.font.staff, edit bar)
      stems = line.stems.filter(stem => segment.left <= stem.left < segment.right)
      expect stems.size > 0 and stems.all(stem => bar.darkest_in(stem) == 255)
      for stem in stems {
        tip = if segment.beam.direction == :up { stem.top } else { stem.bottom - 1 }
        for x in stem.left..stem.right {
          expect beam_layer.ink(x, tip) == 255
          if segment.bar == segment.beam.bar_for_flag(0) { expect bar.ink(x, tip) == 255 }
        }
      }
    }
  }
}

test "no white between beams, staff lines or ledger lines is a sliver" (seed: u32) {
  (_, sheet) = any_page(seed)
  for line in sheet.lines {
    strip = layer(sheet, line, Drawing { ..lines_of(line), beams: line.beams })
    for segment in line.beams {
      for x in segment.left..segment.right {
        // These measure the white since the last solid pixel.
        var total = 0, brightest = 0
        for y in strip.bounds.top..strip.bounds.bottom {
          white = 255 - Int(strip.ink(x, y))
          if white > 0 {
            (total, brightest) = (total + white, max(brightest, white))
          } else if total > 0 {
            expect brightest == 255 and 4 * total >= 255 * sheet.font.staff.space
            (total, brightest) = (0, 0)
          }
        }
      }
    }
  }
}

test "a tie touches no symbol, stem, beam or other tie, and a beam touches no symbol" (seed: u32) {
  (_, sheet) = any_page(seed)
  for line in sheet.lines {
    ties = layer(sheet, line, Drawing { ties: line.ties })

    // A tie crosses bar lines, and on the smallest staff its tips may rest against the others.
    var parts = Drawing { ..line, bar_lines: [], ties: [] }
    if sheet.font.staff.space == 4 { (parts.staff_lines, parts.ledger_lines) = ([], []) }
    others = layer(sheet, line, parts)
    for index, tie in line.ties {
      expect tie.bounds.width() >= 2 * sheet.font.staff.space - 1
      expect not ties.touches(others, tie.bounds)
      expect line.ties[..index].all(earlier => earlier.bounds.is_apart_from(tie.bounds))
    }

    beams = layer(sheet, line, Drawing { beams: line.beams })
    symbols = layer(sheet, line, Drawing { symbols: line.symbols })
    for segment in line.beams {
      expect not beams.touches(symbols, segment.beam.bounds(sheet.font.staff))
    }
  }
}

// A notehead, and the side of it that its stem is drawn on.
data SeenNote { head: Rect, stem: Direction }

// A whole note counts as having the stem that a half note would: up from below the middle line.
fn seen_notes(sheet: Page, line: Drawing) -> List<SeenNote> {
  heads = line.symbols.filter(is_head)
  heads.map(symbol => {
    head = sheet.font.bounds(symbol)
    is_up = if symbol.glyph == :whole_head {
      head.top + head.bottom > line.staff_lines[2].top + line.staff_lines[2].bottom
    } else {
      stem =
        line.stems.first_where(stem => head.left <= stem.left < head.right) else panic("no stem")
      stem.top < head.top
    }

    SeenNote { head, stem: if is_up { :up } else { :down } }
  })
}

// Judges by the pixels: the crown is on that side of both tips, and they're on that side of the
// notehead's middle.
fn bends(tie: Tie, staff: Staff, side: Direction, head: Rect) -> Bool {
  var image = Canvas(tie.bounds)
  tie.paint(staff, edit image)
  (left, right) = (tie.bounds.left, tie.bounds.right - 1)
  crown = side.sign * image.middle_of_ink((left + right) / 2)
  [left, right].all(x => {
    side.sign * (head.top + head.bottom) < side.sign * image.middle_of_ink(x) < crown
  })
}

// Halfway between a column's first ink and its last, in half pixels.
fn Canvas.middle_of_ink(self, x: Int) -> Int {
  rows = List.filled_by(@bounds.height(), row => @bounds.top + row).filter(y => @ink(x, y) > 0)
  rows[0] + rows[rows.size - 1] + 1
}

test "a tie bends away from its first note's stem, and stops short of one on its own side" (
  seed: u32,
) {
  (_, sheet) = any_page(seed)
  var last_note: SeenNote? = none
  for line in sheet.lines {
    notes = seen_notes(sheet, line)
    for tie in line.ties {
      // A split tie has only one of its notes on each line.
      before = notes.last_where(note => note.head.left < tie.bounds.left)
      after = notes.first_where(note => note.head.left > tie.bounds.left)
      first = before else last_note else panic("a tie comes from a note")
      side = first.stem.opposite()
      nearest = before else after else panic("a tie has a note on its line")
      expect bends(tie, sheet.font.staff, side, nearest.head)
      if after is some(second) and second.stem == side {
        expect tie.bounds.right < second.head.left
      }
    }

    last_note = notes.last()
  }
}

test "there's white between symbols, and between each of them and a bar line" (seed: u32) {
  (_, sheet) = any_page(seed)
  for line in sheet.lines {
    // A time signature's digits are stacked, and a flag is part of its note.
    var boxes = copy line.bar_lines
    for symbol in line.symbols {
      if Int(symbol.glyph) >= Int(Glyph.zero) { continue }
      box = sheet.font.bounds(symbol)
      if is_flag(symbol) {
        edit head = boxes.first_where(head => head.left <= box.left < head.right)
          else panic("a flag has a note")
        head = head.union(box)
      } else {
        boxes.push(box)
      }
    }

    for box in boxes {
      expect boxes.filter(other => not other.is_apart_from(box)) == [box]
    }
  }
}

test "stems and ledger lines keep clear of all but their own note" (seed: u32) {
  (_, sheet) = any_page(seed)
  for line in sheet.lines {
    strokes = line.stems + line.ledger_lines + line.bar_lines
    boxes = strokes + line.symbols.map(symbol => sheet.font.bounds(symbol))
    for note in seen_notes(sheet, line) {
      // A note's stem, flags and ledger lines all share a column with its head.
      others = boxes.filter(box => box.right <= note.head.left or note.head.right <= box.left)
      for stroke in strokes.filter(box => not others.has(box)) {
        expect others.all(box => box.is_apart_from(stroke))
      }
    }
  }
}
