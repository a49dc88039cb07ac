// The symbols of the notation, each drawn once for the staff's size and then stamped on the page.
import ./canvas { Canvas, Rect }
import ./glyphs { Glyph }
import ./staff { Staff }

// A glyph on the page, whose ink begins in column `x`. The middle of a line or a space may be on a
// pixel's edge or in its middle, so the height is in half pixels.
pub data Symbol { glyph: Glyph, x: Int, y_in_halves: Int }

// `images` has each glyph twice, with its origin on a pixel's edge and then half a pixel lower.
pub type Font { pub readonly staff: Staff, images: List<Canvas> }
  where images.size == 2 * Glyph.all.size and images.all(image => is_ordinary(staff, image.bounds))

// The layout is proved for any glyphs that are from a line's thickness to four spaces wide.
fn is_ordinary(staff: Staff, bounds: Rect) -> Bool {
  0 <= bounds.left <= staff.space
    and bounds.left + staff.thickness() <= bounds.right <= 4 * staff.space
}

pub fn Font.new(staff: Staff) -> Font {
  var images = List<Canvas>()
  for glyph in Glyph.all {
    for origin in [0.0, 0.5] { images.push(glyphs.draw(glyph, staff, origin).rasterize()) }
  }

  Font { staff, images }
}

pub fn Font.symbol(self, glyph: Glyph, x: Int, position: Int) -> Symbol {
  Symbol { glyph, x, y_in_halves: @staff.center_in_halves(position) }
}

fn Font.image(self, symbol: Symbol) -> read Canvas {
  @images[2 * Int(symbol.glyph) + symbol.y_in_halves.floor_mod(2)]
}

pub fn Font.width(self, glyph: Glyph) -> Int {
  claim never panics
  claim @staff.thickness() <= result <= 4 * @staff.space

  max(@images[2 * Int(glyph)].bounds.width(), @images[2 * Int(glyph) + 1].bounds.width())
}

pub fn Font.bounds(self, symbol: Symbol) -> Rect {
  claim result.left == symbol.x and symbol.x < result.right <= symbol.x + @width(symbol.glyph)

  bounds = @image(symbol).bounds
  bounds.moved(symbol.x - bounds.left, symbol.y_in_halves.floor_div(2))
}

pub fn Font.paint(self, symbol: Symbol, edit strip: Canvas) {
  area = @bounds(symbol)
  strip.stamp(@image(symbol), area.left, area.top)
}
