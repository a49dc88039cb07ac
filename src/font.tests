import ./staff { Space }

fn Font.alone(self, symbol: Symbol) -> Canvas {
  var image = Canvas(@bounds(symbol))
  @paint(symbol, edit image)
  image
}

test "a notehead's ink is balanced on its line or space, to a fiftieth of a pixel" {
  space: Space = each(4..=16)
  font = Font(Staff { space })
  for glyph in [Glyph.whole_head, :half_head, :black_head] {
    for position in -7..=7 {
      image = font.alone(font.symbol(glyph, 0, position))
      var ink = 0.0, moment = 0.0
      for y in image.bounds.top..image.bounds.bottom {
        for x in image.bounds.left..image.bounds.right {
          ink += F64(image.ink(x, y))
          moment += F64(image.ink(x, y)) * (F64(y) + 0.5)
        }
      }

      expected = F64(font.staff.height() - position * space) / 2.0
      expect (moment / ink - expected).abs() < 0.02
    }
  }
}

test "small symbols don't clog: hollow heads are open, and dots touch no line" {
  space: Space = each(4..=16)
  font = Font(Staff { space })
  for glyph in [Glyph.whole_head, :half_head] {
    expect font.alone(font.symbol(glyph, 0, 3))
        .ink(font.width(glyph) / 2, font.staff.center_in_halves(3) / 2)
      < 16
  }

  // On a line, the hole still shows above the line.
  for glyph in [Glyph.whole_head, :half_head] {
    expect font.alone(font.symbol(glyph, 0, 4)).ink(font.width(glyph) / 2, -1) < 32
  }

  dot = font.alone(font.symbol(:dot, 0, 3))
  expect dot.bounds.top > font.staff.thickness() and dot.bounds.bottom < space
  expect dot.pixels.has(255)
}

test "no glyph has ink to the left of its origin" {
  (staff, origin) = (Staff { space: each(4..=12) }, each(0.0, 0.5))
  for glyph in Glyph.all {
    expect glyphs.draw(glyph, staff, origin).rasterize().bounds.left >= 0
  }
}

test "a flag grows out of its stem, and is no wider than a notehead" {
  font = Font(Staff { space: each(4..=16) })
  for glyph in [Glyph.flag_up, :flag_down, :short_flag_up, :short_flag_down] {
    image = font.alone(Symbol { glyph, x: 0, y_in_halves: 0 })
    expect image.bounds.height().any_below(row => image.ink(0, image.bounds.top + row) >= 128)
    expect font.width(glyph) <= font.width(:black_head)
  }
}

test "a notehead has ink under any stem that's proved to meet it" {
  for space in List.filled_by(45, index => 4 + index) + [121, 242] {
    staff = Staff { space }
    for (glyph, half) in [
      (Glyph.half_head, 0),
      (:half_head, 1),
      (:black_head, 0),
      (:black_head, 1),
    ] {
      image = glyphs.draw(glyph, staff, F64(half) / 2.0).rasterize()
      (left, right) = (image.bounds.left, image.bounds.right)
      expect (left, right) == (0, staff.percent(130))

      // Any other stem that's allowed covers these two, which start as far out as they may.
      (up_foot, down_foot) = ((2 * half - space).ceil_div(4), (2 * half + space).floor_div(4))
      expect staff.thickness().any_below(inset => image.ink(right - 1 - inset, up_foot - 1) >= 64)
      expect staff.thickness().any_below(inset => image.ink(left + inset, down_foot) >= 64)
    }
  }
}
