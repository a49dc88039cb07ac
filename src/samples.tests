// Draws made-up melodies for the tests that check whole pages.
import random { Rng }
import ./composer { Piece }
import ./music { Melody }
import ./notation { NumberEvery }
import ./page { Page, Width }
import ./parse
import ./staff { Staff }

// The width that a melody asks for when it's refused.
pub fn width_asked_for(melody: Melody, staff: Staff, number_every: NumberEvery? = none) -> Int {
  _ = Page(melody, staff, 1, number_every) catch :too_narrow(needed) { return needed }
  panic("one pixel can't be wide enough")
}

// Draws the melody at this width, or else at the one that it asks for.
pub fn page_at_least(
  melody: Melody,
  staff: Staff,
  width: Width,
  number_every: NumberEvery? = none,
) -> Page {
  Page(melody, staff, width, number_every) catch :too_narrow(needed) {
    Page(melody, staff, needed, number_every)
  }
}

// Each kind has its own range of widths, in spaces. Some are so narrow that bars and beams split,
// and a line of a tied page holds so few notes that ties split at every kind of break.
pub table PageKind | narrowest: Int | widest: Int {
  plain            | 32             | 92
  tied             | 14             | 40
  named            | 20             | 150
  numbered         | 10             | 90
}

fn made_up_piece(edit rng: Rng, kind: PageKind) -> Piece {
  match kind {
    :plain => composer.compose(edit rng, 30)
    :tied => composer.compose(edit rng, 30, tie_chance: 0.5)
    :named => {
      plain = composer.compose(edit rng, 20)
      composer.with_names(edit rng, plain)
    }
    :numbered => {
      // Half have bars so short that their numbers may not fit, and half have chord names too.
      meter: (Int, Int)? = if rng.chance(0.5) { (1, 8 << rng.below(3)) } else { none }
      var piece = composer.compose(edit rng, 20, meter: meter)
      if rng.chance(0.5) { piece = composer.with_names(edit rng, piece) }
      piece.number_every = if rng.chance(0.6) { 1 } else { 2 + rng.below(4) }
      piece
    }
  }
}

// Most staves are small, where a pixel matters most.
pub fn made_up_page(seed: u32, kind: PageKind) -> (Piece, Page) {
  var rng = random.new(seed)
  piece = made_up_piece(edit rng, kind)
  space = 4 + rng.below(if rng.chance(0.8) { 6 } else { 20 })
  width = kind.narrowest * space + rng.below((kind.widest - kind.narrowest) * space)
  sheet = page_at_least(parse.parse(piece.text), Staff { space }, width, piece.number_every)

  // A plain page has room for any heading and note, so it's never refused.
  expect kind != :plain or sheet.width == width
  (piece, sheet)
}

pub fn any_page(seed: u32) -> (Piece, Page) { made_up_page(seed, each(PageKind.all)) }
