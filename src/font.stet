// The symbols of the notation, each drawn once for the staff's size and then stamped on the page.
import ./canvas { Canvas, Rect }
import ./glyphs { Glyph }
import ./lettering
import ./staff { Staff }

// A glyph on the page, whose ink begins in column `x`. The middle of a line or a space may be on a
// pixel's edge or in its middle, so the height is in half pixels.
pub data Symbol { glyph: Glyph, x: Int, y_in_halves: Int }

// `images` has each glyph twice, with its origin on a pixel's edge and then half a pixel lower.
pub type Font {
  pub readonly staff: Staff,
  images: List<Canvas>,
  letters: Alphabet,
  digits: Alphabet,
} where images.size == 2 * Glyph.all.size and images.all(image => is_ordinary(staff, image.bounds))

// The layout is proved for any glyphs that are from a line's thickness to four spaces wide.
fn is_ordinary(staff: Staff, bounds: Rect) -> Bool {
  0 <= bounds.left <= staff.space
    and bounds.left + staff.thickness() <= bounds.right <= 4 * staff.space
}

// Characters take time to draw, so a page without names or bar numbers leaves theirs out.
pub fn Font.new(staff: Staff, has_letters: Bool = false, has_digits: Bool = false) -> Font {
  var images = List<Canvas>()
  for glyph in Glyph.all {
    for origin in [0.0, 0.5] { images.push(glyphs.draw(glyph, staff, origin).rasterize()) }
  }

  letters =
    Alphabet(lettering.name_height(staff), if has_letters { lettering.characters } else { "" })
  digits = Alphabet(lettering.number_height(staff), if has_digits { lettering.digits } else { "" })
  Font { staff, images, letters, digits }
}

pub fn Font.symbol(self, glyph: Glyph, x: Int, position: Int) -> Symbol {
  Symbol { glyph, x, y_in_halves: @staff.center_in_halves(position) }
}

fn Font.image(self, symbol: Symbol) -> read Canvas {
  @images[2 * Int(symbol.glyph) + symbol.y_in_halves.floor_mod(2)]
}

pub fn Font.width(self, glyph: Glyph) -> Int {
  claim never panics
  claim @staff.thickness() <= result <= 4 * @staff.space

  max(@images[2 * Int(glyph)].bounds.width(), @images[2 * Int(glyph) + 1].bounds.width())
}

pub fn Font.bounds(self, symbol: Symbol) -> Rect {
  claim result.left == symbol.x and symbol.x < result.right <= symbol.x + @width(symbol.glyph)

  bounds = @image(symbol).bounds
  bounds.moved(symbol.x - bounds.left, symbol.y_in_halves.floor_div(2))
}

pub fn Font.paint(self, symbol: Symbol, edit strip: Canvas) {
  area = @bounds(symbol)
  strip.stamp(@image(symbol), area.left, area.top)
}

// The name's ink begins in column `left`, and its capitals end just above row `baseline`.
pub fn Font.paint_name(self, name: Str, left: Int, baseline: Int, edit strip: Canvas) {
  @letters.paint(name, left, baseline, edit strip)
}

pub fn Font.paint_number(self, number: Int, left: Int, baseline: Int, edit strip: Canvas) {
  @digits.paint("{number}", left, baseline, edit strip)
}

// Some characters, drawn at one height.
type Alphabet { height: Int, images: Map<u8, Canvas> }

fn Alphabet.new(height: Int, characters: Str) -> Alphabet {
  images = Map.of(characters.bytes, each => (each, lettering.draw(height, each).rasterize()))
  Alphabet { height, images }
}

fn Alphabet.paint(self, text: Str, left: Int, baseline: Int, edit strip: Canvas) {
  var x = left
  for character in text.bytes {
    image = @images.get(character) else panic("the font has each character of a name or a number")
    box = lettering.box(@height, character)
    if image.bounds != box { panic("a character fills the room that was left for it") }
    strip.stamp(image, x, baseline + box.top)
    x += box.width() + lettering.gap(@height)
  }
}
