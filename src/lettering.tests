import ./canvas { Canvas }
import ./font { Font }
import ./staff { Space }

// Every size at which a pixel matters, and a large one.
fn any_staff() -> Staff {
  space: Space = each(4..=25)
  Staff { space: if space == 25 { 61 } else { space } }
}

// The height and the characters of names, or of bar numbers.
fn any_alphabet() -> (Int, Text) {
  staff = any_staff()
  if each(true, false) { (name_height(staff), characters) } else { (number_height(staff), digits) }
}

fn image_of(height: Int, character: u8) -> Canvas { draw(height, character).rasterize() }

fn Canvas.has(self, x: Int, y: Int) -> Bool {
  @bounds.left <= x < @bounds.right and @bounds.top <= y < @bounds.bottom
}

fn Canvas.is_dark(self, x: Int, y: Int) -> Bool { @has(x, y) and @ink(x, y) >= 128 }

// The least ink in each region of dark or of light pixels, with the light around the image first.
// Only dark pixels join at their corners.
fn Canvas.regions(self, is_dark: Bool) -> List<Int> {
  var area = Canvas(Rect {
    left: @bounds.left - 1,
    top: @bounds.top - 1,
    right: @bounds.right + 1,
    bottom: @bounds.bottom + 1,
  })

  var found = List<Int>()
  for top in area.bounds.top..area.bounds.bottom {
    for left in area.bounds.left..area.bounds.right {
      var waiting: List<(Int, Int)> = [(left, top)], least = 256
      while waiting.pop() is some((x, y)) {
        if not area.has(x, y) or area.ink(x, y) > 0 or @is_dark(x, y) != is_dark { continue }
        area.darken(x, y, 1)
        least = min(least, if @has(x, y) { Int(@ink(x, y)) } else { 0 })
        waiting.extend([(x - 1, y), (x + 1, y), (x, y - 1), (x, y + 1)])
        if is_dark {
          waiting.extend([(x - 1, y - 1), (x + 1, y - 1), (x - 1, y + 1), (x + 1, y + 1)])
        }
      }

      if least < 256 { found.push(least) }
    }
  }

  found
}

test "capitals and digits stand on the baseline, two spaces tall but at least 9 pixels" {
  staff = any_staff()
  for character in "ABCDEFGN0123456789".bytes {
    image = image_of(name_height(staff), character)
    expect (image.bounds.top, image.bounds.bottom) == (-max(9, 2 * staff.space), 0)
    for y in [image.bounds.top, -1] {
      expect image.bounds.width().any_below(x => image.is_dark(x, y))
    }
  }
}

test "a bar number's digits are a space and a half tall, rounded up, but at least 9 pixels" {
  (space, height) = each((4, 9), (6, 9), (7, 11), (8, 12), (9, 14), (14, 21), (61, 92))
  for digit in digits.bytes {
    image = image_of(number_height(Staff { space }), digit)
    expect (image.bounds.top, image.bounds.bottom) == (-height, 0)
    for y in [-height, -1] {
      expect image.bounds.width().any_below(x => image.is_dark(x, y))
    }
  }
}

test "each character fills its box, keeps its holes open, and has no break in its strokes" {
  (height, alphabet) = any_alphabet()
  for character in alphabet.bytes {
    image = image_of(height, character)
    expect image.bounds == box(height, character)

    holes = image.regions(false)[1..]
    expected = if "B8".has(character) { 2 } else if "ADadg0469#b".has(character) { 1 } else { 0 }
    expect holes.size == expected
    expect holes.all(ink => ink < 16)
    expect image.regions(true).size == if "ij".has(character) { 2 } else { 1 }
  }
}

test "any two characters differ, in as many pixels as half of a capital's upright has" {
  (height, alphabet) = any_alphabet()
  images = alphabet.bytes.map(character => image_of(height, character))
  for index, one in images {
    for other in images[..index] {
      both = one.bounds.union(other.bounds)
      var differing = 0
      for y in both.top..both.bottom {
        for x in both.left..both.right {
          if one.is_dark(x, y) != other.is_dark(x, y) { differing += 1 }
        }
      }

      expect 2 * differing >= height * weight(height)
    }
  }
}

// Ink fills the image from side to side, in this many runs that are less than half a space apart.
fn expect_close_characters(staff: Staff, image: Canvas, size: Int) {
  area = image.bounds
  has_ink = List.filled_by(area.width(), column => {
    area.height().any_below(row => image.ink(area.left + column, area.top + row) > 0)
  })

  runs = has_ink.chunks_by(is_inked => is_inked).map(run => (run[0], run.size))
  expect runs.size == 2 * size - 1 and runs[0].0
  expect runs.all(((is_inked, columns)) => is_inked or 2 * columns < staff.space)
}

test "a name fills its bounds, with white between characters that's less than between names" {
  staff = any_staff()
  var image = Canvas(bounds(name_height(staff), characters).moved(3, 5))
  Font(staff, has_letters: true).paint_name(characters, 3, 5, edit image)
  expect_close_characters(staff, image, characters.size)
}

test "a number fills its bounds, with white between digits that's less than between numbers" {
  staff = any_staff()
  var image = Canvas(bounds(number_height(staff), "1234567890").moved(3, 5))
  Font(staff, has_digits: true).paint_number(1234567890, 3, 5, edit image)
  expect_close_characters(staff, image, 10)
}
