// A strip of the page to draw on. A pixel is how much ink covers it, from 0 to `solid`.
//
// Nothing is clipped, so drawing outside the strip panics. Where shapes overlap, a pixel keeps the
// darker value, so that two soft edges never add up to a blot.

pub const solid: u8 = 255

// The edges of beams and ties are placed in these fractions of a row.
pub const subpixels = 256

// `right` and `bottom` are just outside the rectangle.
pub data Rect { left: Int, top: Int, right: Int, bottom: Int }

pub fn Rect.width(self) -> Int { @right - @left }
pub fn Rect.height(self) -> Int { @bottom - @top }

pub fn Rect.moved(self, x: Int, y: Int) -> Rect {
  Rect { left: @left + x, top: @top + y, right: @right + x, bottom: @bottom + y }
}

// Whether there's at least one whole row or column between the two.
pub fn Rect.is_apart_from(self, other: Rect) -> Bool {
  @right < other.left or other.right < @left or @bottom < other.top or other.bottom < @top
}

pub fn Rect.union(self, other: Rect) -> Rect {
  Rect {
    left: min(@left, other.left),
    top: min(@top, other.top),
    right: max(@right, other.right),
    bottom: max(@bottom, other.bottom),
  }
}

pub type Canvas { pub readonly bounds: Rect, pub readonly pixels: List<u8> }

pub fn Canvas.new(bounds: Rect) -> Canvas {
  Canvas { bounds, pixels: List.filled(bounds.width() * bounds.height(), u8(0)) }
}

// Where a run of `count` pixels begins in `pixels`.
fn Canvas.offset(self, x: Int, y: Int, count: Int) -> Int {
  require @bounds.left <= x, x + count <= @bounds.right, @bounds.top <= y < @bounds.bottom

  (y - @bounds.top) * @bounds.width() + x - @bounds.left
}

pub fn Canvas.ink(self, x: Int, y: Int) -> u8 { @pixels[@offset(x, y, 1)] }

pub fn Canvas.fill(edit self, area: Rect) {
  for y in area.top..area.bottom {
    start = @offset(area.left, y, area.width())
    @pixels[start..start + area.width()].fill(solid)
  }
}

pub fn Canvas.darken(edit self, x: Int, y: Int, ink: u8) {
  edit pixel = @pixels[@offset(x, y, 1)]
  pixel = max(pixel, ink)
}

// `top` and `bottom` are in subpixels. A pixel that's partly covered is gray.
pub fn Canvas.fill_column(edit self, x: Int, top: Int, bottom: Int) {
  for y in top.floor_div(subpixels)..bottom.ceil_div(subpixels) {
    covered = min(bottom, (y + 1) * subpixels) - max(top, y * subpixels)
    @darken(x, y, u8(covered * solid / subpixels))
  }
}

// Draws an image with its top left corner at (x, y).
pub fn Canvas.stamp(edit self, image: Canvas, x: Int, y: Int) {
  width = image.bounds.width()
  for row in 0..image.bounds.height() {
    start = @offset(x, y + row, width)
    edit target = @pixels[start..start + width]
    for column, ink in image.pixels.chunk(row, width) { target[column] = max(target[column], ink) }
  }
}

test "a rectangle fills whole pixels, wherever the strip begins" {
  var canvas = Canvas(Rect { left: 0, top: -1, right: 3, bottom: 1 })
  canvas.fill(Rect { left: 1, top: -1, right: 3, bottom: 0 })
  expect canvas.pixels == [0, 255, 255, 0, 0, 0]
  expect canvas.ink(2, -1) == solid
}

test "a column's ends are as dark as they're covered" {
  var canvas = Canvas(Rect { left: 0, top: -1, right: 1, bottom: 3 })
  canvas.fill_column(0, -64, 384)
  expect canvas.pixels == [63, 255, 127, 0]
}
