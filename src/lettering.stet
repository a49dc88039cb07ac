// The characters of chord names and bar numbers, and the room that they take.
//
// They're drawn on a grid whose row 0 is the top of a capital, and whose row 8 is its foot. At the
// smallest size, each point is one pixel. At any size it's moved to where a level or upright stroke
// through it covers whole pixels. A `height` is that of the capitals and digits, in pixels.
import ./canvas { Rect }
import ./shape { Knot, Shape }
import ./staff { Staff }

pub const characters = "ABCDEFGNadgijmsu0123456789#b+()/."
pub const digits = "0123456789"

const foot = 8

// A stroke goes from its first point to its last, and rounds off the corners between.
type Stroke = List<(Int, Int)>

table strokes(character: u8) -> List<Stroke> {
  'A'  => [[(0, 8), (3, 0)], [(3, 0), (6, 8)], [(1, 6), (5, 6)]]
  'B'  => [[(0, 0), (0, 8)], [(0, 0), (5, 0), (5, 4), (0, 4)], [(0, 4), (5, 4), (5, 8), (0, 8)]]
  'C'  => [[(5, 1), (4, 0), (0, 0), (0, 8), (4, 8), (5, 7)]]
  'D'  => [[(0, 0), (0, 8)], [(0, 0), (6, 0), (6, 8), (0, 8)]]
  'E'  => [[(0, 0), (0, 8)], [(0, 0), (5, 0)], [(0, 4), (4, 4)], [(0, 8), (5, 8)]]
  'F'  => [[(0, 0), (0, 8)], [(0, 0), (5, 0)], [(0, 4), (4, 4)]]
  'G'  => [[(6, 1), (5, 0), (0, 0), (0, 8), (6, 8), (6, 4)], [(3, 4), (6, 4)]]
  'N'  => [[(0, 0), (0, 8)], [(0, 0), (6, 8)], [(6, 0), (6, 8)]]
  'a'  => [[(1, 2), (4, 2), (4, 4)], [(4, 4), (4, 8)], [(4, 5), (0, 5), (0, 8), (3, 8), (4, 7)]]
  'd'  => [[(4, 0), (4, 8)], [(4, 2), (0, 2), (0, 8), (4, 8)]]
  'g'  => [[(4, 2), (4, 10), (1, 10)], [(4, 2), (0, 2), (0, 7), (4, 7)]]
  'i'  => [[(0, 0)], [(0, 2), (0, 8)]]
  'j'  => [[(1, 0)], [(1, 2), (1, 10), (0, 10)]]
  'm'  => [[(0, 2), (0, 8)], [(0, 2), (6, 2), (6, 8)], [(3, 2), (3, 8)]]
  's'  => [[(4, 2), (0, 2), (0, 5), (4, 5), (4, 8), (0, 8)]]
  'u'  => [[(0, 2), (0, 8), (4, 8)], [(4, 2), (4, 8)]]
  '0'  => [[(2, 0), (4, 0), (4, 8), (0, 8), (0, 0), (2, 0)]]
  '1'  => [[(0, 2), (2, 0)], [(2, 0), (2, 8)], [(0, 8), (4, 8)]]
  '2'  => [[(0, 2), (0, 0), (4, 0), (4, 4), (0, 8)], [(0, 8), (4, 8)]]
  '3'  => [[(0, 1), (1, 0), (4, 0), (4, 4), (2, 4)], [(2, 4), (4, 4), (4, 8), (1, 8), (0, 7)]]
  '4'  => [[(4, 0), (0, 6)], [(0, 6), (5, 6)], [(4, 0), (4, 8)]]
  '5'  => [[(0, 0), (4, 0)], [(0, 0), (0, 3)], [(0, 3), (4, 3), (4, 8), (1, 8), (0, 7)]]
  '6'  => [[(3, 0), (0, 0), (0, 8), (4, 8), (4, 4), (0, 4)]]
  '7'  => [[(0, 0), (4, 0)], [(4, 0), (1, 8)]]
  '8'  => [[(2, 4), (0, 4), (0, 0), (4, 0), (4, 4), (0, 4), (0, 8), (4, 8), (4, 4), (2, 4)]]
  '9'  => [[(1, 8), (4, 8), (4, 0), (0, 0), (0, 4), (4, 4)]]
  '#'  => [[(1, -1), (1, 8)], [(4, -2), (4, 7)], [(0, 2), (5, 0)], [(0, 6), (5, 4)]]
  'b'  => [[(0, -1), (0, 8)], [(0, 4), (2, 3), (4, 3), (4, 5), (0, 8)]]
  '+'  => [[(0, 4), (4, 4)], [(2, 2), (2, 6)]]
  '('  => [[(2, -1), (0, 1), (0, 7), (2, 9)]]
  ')'  => [[(0, -1), (2, 1), (2, 7), (0, 9)]]
  '/'  => [[(3, 0), (0, 8)]]
  else => [[(0, 8)]]
}

// The last column, the first row and the last row that a character's strokes reach.
table reach(character: u8) -> (Int, Int, Int) {
  'A' or 'D' or 'G' or 'N'        => (6, 0, 8)
  'B' or 'C' or 'E' or 'F' or '4' => (5, 0, 8)
  'a' or 's' or 'u'               => (4, 2, 8)
  'g'                             => (4, 2, 10)
  'i'                             => (0, 0, 8)
  'j'                             => (1, 0, 10)
  'm'                             => (6, 2, 8)
  '#'                             => (5, -2, 8)
  'b'                             => (4, -1, 8)
  '+'                             => (4, 2, 6)
  '(' or ')'                      => (2, -1, 9)
  '/'                             => (3, 0, 8)
  '.'                             => (0, 8, 8)
  else                            => (4, 0, 8)
}

pub fn name_height(staff: Staff) -> Int { max(9, 2 * staff.space) }
pub fn number_height(staff: Staff) -> Int { max(9, (3 * staff.space).ceil_div(2)) }

fn weight(height: Int) -> Int { (height + 4) / 9 }

// The white between one character and the next.
pub fn gap(height: Int) -> Int { (height + 3) / 7 }

// The first pixel that a stroke covers, this many points along the grid.
fn pixel(height: Int, points: Int) -> Int {
  (points * (height - weight(height)) + foot / 2).floor_div(foot)
}

// A character's ink, where row 0 is just under the baseline.
pub fn box(height: Int, character: u8) -> Rect {
  (right, top, bottom) = reach(character)
  Rect {
    left: 0,
    top: pixel(height, top),
    right: pixel(height, right) + weight(height),
    bottom: pixel(height, bottom) + weight(height),
  }.moved(0, -height)
}

// The ink of a name or a number, where row 0 is just under the baseline.
pub fn bounds(height: Int, text: Str) -> Rect {
  var ink = Rect { left: 0, top: 0, right: 0, bottom: 0 }, x = 0
  for character in text.bytes {
    ink = ink.union(box(height, character).moved(x, 0))
    x = ink.right + gap(height)
  }

  ink
}

pub fn draw(height: Int, character: u8) -> Shape {
  width = F64(weight(height))
  var shape = Shape()
  for stroke in strokes(character) {
    knots = stroke.map(((column, row)) => Knot {
      x: F64(pixel(height, column)) + width / 2.0,
      y: F64(pixel(height, row) - height) + width / 2.0,
      width,
    })

    if knots is [dot] {
      // A round one would be gray at the smallest sizes.
      shape.box(dot.x - width / 2.0, dot.y - width / 2.0, dot.x + width / 2.0, dot.y + width / 2.0)
    } else {
      shape.rounded_path(knots, F64(pixel(height, 3)))
    }
  }

  shape
}
