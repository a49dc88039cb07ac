// The clef, key signature and time signature at the start of a line.
import ./font { Font, Symbol }
import ./glyphs { Glyph }
import ./music { Signature }

// Where a key signature's accidentals go under a treble clef. Under a bass clef, they're a line
// lower.
const sharp_positions = [4, 1, 5, 2, -1, 3, 0]
const flat_positions = [0, 3, -1, 2, -2, 1, -3]

pub data Heading { symbols: List<Symbol>, end: Int }

// Only the first line has the time signature.
pub fn Heading.new(font: Font, signature: Signature, left: Int, is_first_line: Bool) -> Heading {
  claim result.end > left

  staff = font.staff
  var heading = Heading { symbols: [], end: left + staff.percent(60) }
  match signature.clef {
    :treble => heading.add(font, :treble_clef, -2)
    :bass => heading.add(font, :bass_clef, 2)
  }

  positions = if signature.key > 0 { sharp_positions } else { flat_positions }
  drop = if signature.clef == :bass { 2 } else { 0 }
  for index, position in positions[..signature.key.abs()] {
    heading.end += staff.percent(if index == 0 { 70 } else { 18 })
    heading.add(font, glyphs.accidental(signature.key.sign()), position - drop)
  }

  if is_first_line {
    (upper, lower) = (digits(signature.meter.beats), digits(signature.meter.unit.denominator))
    start = heading.end + staff.percent(80)
    width = max(total_width(font, upper), total_width(font, lower))
    for (number, position) in [(upper, 2), (lower, -2)] {
      heading.end = start + (width - total_width(font, number)) / 2
      for digit in number {
        heading.add(font, digit, position)
        heading.end += digit_gap(font)
      }
    }

    heading.end = start + width
  }

  heading.end += staff.percent(60)
  heading
}

fn Heading.add(edit self, font: Font, glyph: Glyph, position: Int) {
  @symbols.push(font.symbol(glyph, @end, position))
  @end += font.width(glyph)
}

fn digits(number: Int) -> List<Glyph> { "{number}".bytes.map(byte => glyphs.digit(byte - '0')) }

fn digit_gap(font: Font) -> Int { font.staff.percent(15) }

fn total_width(font: Font, number: [Glyph]) -> Int {
  number.sum(digit => font.width(digit)) + (number.size - 1) * digit_gap(font)
}
