// The symbols of the notation, each drawn once for the staff's size and then stamped on the page.
import ./canvas { Canvas, Rect }
import ./glyphs { Glyph }
import ./lettering
import ./staff { Staff }

// A glyph on the page, whose ink begins in column `x`. The middle of a line or a space may be on a
// pixel's edge or in its middle, so the height is in half pixels.
pub data Symbol { glyph: Glyph, x: Int, y_in_halves: Int }

// `images` has each glyph twice, with its origin on a pixel's edge and then half a pixel lower.
pub type Font { pub readonly staff: Staff, images: List<Canvas>, letters: Map<u8, Canvas> }
  where images.size == 2 * Glyph.all.size and images.all(image => is_ordinary(staff, image.bounds))

// The layout is proved for any glyphs that are from a line's thickness to four spaces wide.
fn is_ordinary(staff: Staff, bounds: Rect) -> Bool {
  0 <= bounds.left <= staff.space
    and bounds.left + staff.thickness() <= bounds.right <= 4 * staff.space
}

// The characters of chord names take time to draw, so a melody without names leaves them out.
pub fn Font.new(staff: Staff, has_letters: Bool = false) -> Font {
  var images = List<Canvas>()
  for glyph in Glyph.all {
    for origin in [0.0, 0.5] { images.push(glyphs.draw(glyph, staff, origin).rasterize()) }
  }

  var letters = Map<u8, Canvas>()
  if has_letters {
    for character in lettering.characters.bytes {
      letters[character] = lettering.draw(staff, character).rasterize()
    }
  }

  Font { staff, images, letters }
}

pub fn Font.symbol(self, glyph: Glyph, x: Int, position: Int) -> Symbol {
  Symbol { glyph, x, y_in_halves: @staff.center_in_halves(position) }
}

fn Font.image(self, symbol: Symbol) -> read Canvas {
  @images[2 * Int(symbol.glyph) + symbol.y_in_halves.floor_mod(2)]
}

pub fn Font.width(self, glyph: Glyph) -> Int {
  claim never panics
  claim @staff.thickness() <= result <= 4 * @staff.space

  max(@images[2 * Int(glyph)].bounds.width(), @images[2 * Int(glyph) + 1].bounds.width())
}

pub fn Font.bounds(self, symbol: Symbol) -> Rect {
  claim result.left == symbol.x and symbol.x < result.right <= symbol.x + @width(symbol.glyph)

  bounds = @image(symbol).bounds
  bounds.moved(symbol.x - bounds.left, symbol.y_in_halves.floor_div(2))
}

pub fn Font.paint(self, symbol: Symbol, edit strip: Canvas) {
  area = @bounds(symbol)
  strip.stamp(@image(symbol), area.left, area.top)
}

// The name's ink begins in column `left`, and its capitals end just above row `baseline`.
pub fn Font.paint_name(self, name: Str, left: Int, baseline: Int, edit strip: Canvas) {
  var x = left
  for character in name.bytes {
    image = @letters.get(character) else panic("the font has each character of a name")
    box = lettering.box(@staff, character)
    if image.bounds != box { panic("a character fills the room that was left for it") }
    strip.stamp(image, x, baseline + box.top)
    x += box.width() + lettering.gap(@staff)
  }
}
