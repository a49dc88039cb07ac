import ./music { Clef, Meter }
import ./staff { Staff }

test "a key signature marks exactly the letters that its key alters" {
  font = Font(Staff { space: 6 })
  (clef, top_line_letter) = each((Clef.treble, 3), (Clef.bass, 5))  // F and A.
  for key in -7..=7 {
    var shown = [0; 7]
    for symbol in Heading(font, Signature { clef, key }, 0, false).symbols[1..] {
      steps_down = (symbol.y_in_halves - 1) / 6
      shown[(top_line_letter - steps_down).floor_mod(7)] += if symbol.glyph == :sharp {
        1
      } else {
        -1
      }
    }

    for letter in 0..7 { expect shown[letter] == music.alteration_in_key(key, letter) }
  }
}

test "only the first line has the time signature" {
  font = Font(Staff { space: 6 })
  signature = Signature { meter: Meter { beats: 12, unit: :eighth } }
  first = Heading(font, signature, 0, true)
  expect first.symbols.map(symbol => symbol.glyph) == [:treble_clef, :one, :two, :eight]
  expect Heading(font, signature, 0, false).symbols == first.symbols[..1]
}

test "there's white between the 1 and the 2 of 12/8" {
  font = Font(Staff { space: each(4, 6) })
  symbols = Heading(font, Signature { meter: Meter { beats: 12, unit: :eighth } }, 0, true).symbols
  expect font.bounds(symbols[1]).is_apart_from(font.bounds(symbols[2]))
}

fn expect_apart(font: Font, symbols: [Symbol]) {
  for index, symbol in symbols {
    for other in symbols[..index] {
      are_stacked = [symbol, other].all(one => Int(one.glyph) >= Int(Glyph.zero))
        and symbol.y_in_halves != other.y_in_halves
      expect are_stacked or font.bounds(symbol).is_apart_from(font.bounds(other))
    }
  }
}

test "a heading's symbols only meet where one number stands on the other" {
  (font, clef) = (Font(Staff { space: each(4..=9) }), each(Clef.all))
  for key in -7..=7 {
    for beats in 1..=99 {
      for unit in music.Value.all {
        signature = Signature { clef, key, meter: Meter { beats, unit } }
        expect_apart(font, Heading(font, signature, 0, true).symbols)
      }
    }
  }
}
