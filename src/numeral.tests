// The rules for bar numbers, judged by the pixels of made-up pages.
import random
import ./composer
import ./drawing { Drawing }
import ./heading { Heading }
import ./looking { added_ink, ink_in, is_head_or_rest, layer, music_of, recognize, staff_end }
import ./music { Signature }
import ./page { Page }
import ./parse
import ./samples { made_up_page, page_at_least }

// Reads each line's numbers from the finished strip, given only where the other ink is. White
// columns part the digits, and a space of them parts the numbers.
fn read_numbers(sheet: Page) -> List<List<Numeral>> {
  space = sheet.font.staff.space
  height = max(9, space + space.ceil_div(2))
  shapes = "0123456789".bytes.map(digit => lettering.draw(height, digit).rasterize())
  sheet.lines.map(line => {
    (added, columns) = added_ink(sheet, line, Drawing { ..line, numerals: [] })
    var numbers = List<Numeral>()
    for box in columns {
      digit = recognize(shapes, added, box, box.bottom)
      if edit numbers.last() is some(last) and box.left - last.bounds.right < space {
        expect box.bottom == last.bounds.bottom
        last = Numeral { bar: 10 * last.bar + digit, bounds: last.bounds.union(box) }
      } else {
        numbers.push(Numeral { bar: digit, bounds: box })
      }
    }

    numbers
  })
}

// Counts the bar lines on the page, as its reader would have to without the numbers.
fn expect_true_numbers(sheet: Page, signature: Signature, has_pickup: Bool, step: Int) {
  var bar = if has_pickup { 0 } else { 1 }, is_bar_new = true
  for index, seen in read_numbers(sheet) {
    line = sheet.lines[index]
    var opening = Heading(sheet.font, signature, sheet.font.staff.space, index == 0).end
    var expected = List<(Int, Int)>()
    notes = line.symbols.filter(is_head_or_rest)
    for at, note in notes {
      if is_bar_new and bar > 0 and bar % step == 1 % step { expected.push((bar, opening)) }
      next = notes.get(at + 1)?.x else sheet.width
      closing = line.bar_lines.first_where(rect => note.x < rect.left < next)
      is_bar_new = closing is not none
      if closing is some(rect) { (bar, opening) = (bar + 1, rect.left) }
    }

    expect seen.map(number => (Int(number.bar), number.bounds.left)) == expected
    expect seen.all(number => number.bounds.right < staff_end(line))
  }
}

test "every number reads back as the count of its bar, at the place where that opens" (seed: u32) {
  (piece, sheet) = made_up_page(seed, :numbered)
  step = piece.number_every else panic("the page is numbered")
  expect_true_numbers(sheet, parse.parse(piece.text).signature, piece.first_onset > 0, step)
}

test "long numbers over the narrowest bars all read back, even on the narrowest page" {
  (step, width) = each((1, 1), (1, 300), (2, 170), (99, 600))
  (melody, staff) = (parse.parse("time 1/32 " + "B4/32 r ".repeat(550)), Staff { space: 4 })
  sheet = page_at_least(melody, staff, width, step)
  expect_true_numbers(sheet, melody.signature, false, step)
}

test "a number has half a space of white all around, and is as low as that allows" (seed: u32) {
  (_, sheet) = made_up_page(seed, :numbered)
  (space, white) = (sheet.font.staff.space, sheet.font.staff.space.ceil_div(2))
  for index, numbers in read_numbers(sheet) {
    line = sheet.lines[index]
    others = layer(sheet, line, Drawing { ..line, numerals: [] })
    music = layer(sheet, line, Drawing { ..line, numerals: [], labels: [] })
    for number in numbers {
      box = number.bounds
      around = box.moved(-white, -white).union(box.moved(white, white))
      expect box.bottom <= -space and ink_in(others, around) is none
      for drop in 1..=-space - box.bottom {
        expect ink_in(music, around.moved(0, drop)) is not none
      }
    }
  }
}

test "a single digit fits any bar, so it moves no note and no name along its line" (seed: u32) {
  var rng = random.new(seed)
  short = composer.compose(edit rng, 9, meter: (1, 4 << rng.below(4)))
  melody = parse.parse(composer.with_names(edit rng, short).text)
  staff = Staff { space: 4 + rng.below(6) }
  width = (60 + rng.below(60)) * staff.space
  plain = page_at_least(melody, staff, width)
  numbered = Page(melody, staff, plain.width, 1)
  expect numbered.lines.map(line => (music_of(line), line.labels))
    == plain.lines.map(line => (music_of(line), line.labels))
}
