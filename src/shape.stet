// Turns ellipses, strokes and curves into gray pixels.
//
// A shape is kept as horizontal spans on 16 scan lines per pixel. Spans are merged before they're
// counted, so parts may overlap freely without darkening an edge. All lengths are in pixels.
import ./canvas { Canvas, Rect }

const scans_per_pixel = 16

data Span { scan: Int, left: F64, right: F64 }

pub type Shape { spans_by_scan: Map<Int, List<Span>> }

// The radii are those of the box around the ellipse, so it can be fitted to the grid however it
// leans. A `lean` between 0 and 1 raises its right end.
pub data Ellipse { x: F64, y: F64, x_radius: F64, y_radius: F64, lean: F64 = 0.0 }

// A point that a round pen passes through, and the pen's width there.
pub data Knot { x: F64, y: F64, width: F64 }

pub fn Shape.new() -> Shape { Shape { spans_by_scan: Map() } }

// The spans are all on one scan line.
fn push_or_widen(edit spans: List<Span>, span: Span) {
  if edit spans.last() is some(last) and span.left <= last.right and last.left <= span.right {
    last.left = min(last.left, span.left)
    last.right = max(last.right, span.right)
  } else {
    spans.push(span)
  }
}

// A stroke's discs nearly all overlap, so merging as they come leaves few spans to sort.
fn Shape.add(edit self, span: Span) {
  push_or_widen(edit @spans_by_scan.get_or_insert(span.scan, []), span)
}

fn whole(number: F64) -> Int {
  number.to_int() else panic("a shape's coordinates are finite")
}

// Calls `visit` with the number and the height of each scan line between two heights.
fn each_scan(top: F64, bottom: F64, visit: fn(Int, F64)) {
  scale = F64(scans_per_pixel)
  for scan in whole((top * scale).round())..whole((bottom * scale).round()) {
    visit(scan, (F64(scan) + 0.5) / scale)
  }
}

// Where a horizontal line enters and leaves the ellipse.
fn Ellipse.crossing(self, y: F64) -> (F64, F64)? {
  down = (y - @y) / @y_radius
  if down.abs() >= 1.0 { return none }
  middle = @x - @lean * down * @x_radius
  reach = @x_radius * ((1.0 - @lean * @lean) * (1.0 - down * down)).sqrt()
  (middle - reach, middle + reach)
}

pub fn Shape.ellipse(edit self, ellipse: Ellipse) {
  each_scan(ellipse.y - ellipse.y_radius, ellipse.y + ellipse.y_radius, (scan, y) => {
    if ellipse.crossing(y) is some((left, right)) { @add(Span { scan, left, right }) }
  })
}

// The hole has to be inside the outer ellipse.
pub fn Shape.ring(edit self, outer: Ellipse, hole: Ellipse) {
  each_scan(outer.y - outer.y_radius, outer.y + outer.y_radius, (scan, y) => {
    (left, right) = outer.crossing(y) else return
    (hole_left, hole_right) = hole.crossing(y) else (right, right)
    @add(Span { scan, left, right: hole_left })
    @add(Span { scan, left: hole_right, right })
  })
}

pub fn Shape.disc(edit self, knot: Knot) {
  @ellipse(Ellipse { x: knot.x, y: knot.y, x_radius: knot.width / 2.0, y_radius: knot.width / 2.0 })
}

pub fn Shape.box(edit self, left: F64, top: F64, right: F64, bottom: F64) {
  each_scan(top, bottom, (scan, _) => @add(Span { scan, left, right }))
}

// A stroke with upright ends, whose middle is at `y`, and whose right end is higher by `rise`.
pub fn Shape.rising_bar(edit self, left: F64, right: F64, y: F64, thickness: F64, rise: F64) {
  middle = (left + right) / 2.0
  run = (right - left) / rise
  each_scan(y - (thickness + rise) / 2.0, y + (thickness + rise) / 2.0, (scan, height) => {
    from = middle + (y - thickness / 2.0 - height) * run
    @add(Span { scan, left: max(left, from), right: min(right, from + thickness * run) })
  })
}

// A smooth curve through the knots (a Catmull-Rom spline). Two knots make a straight stroke.
pub fn Shape.curve(edit self, knots: [Knot]) {
  for i in 1..knots.size {
    (a, b, c, d) = (knots[max(i - 2, 0)], knots[i - 1], knots[i], knots[min(i + 1, knots.size - 1)])

    // Discs this close together leave scallops of about a sixtieth of a pixel.
    stride = min(b.width, c.width).sqrt() / 4.0
    steps = 1 + whole(((c.x - b.x).hypot(c.y - b.y) / stride).floor())
    for step in 0..=steps {
      t = F64(step) / F64(steps)
      width = b.width + (c.width - b.width) * t
      @disc(Knot { x: spline(a.x, b.x, c.x, d.x, t), y: spline(a.y, b.y, c.y, d.y, t), width })
    }
  }
}

// The point that's this share of the way to another.
fn Knot.toward(self, other: Knot, share: F64) -> Knot {
  Knot { ..self, x: @x + (other.x - @x) * share, y: @y + (other.y - @y) * share }
}

fn Knot.distance(self, other: Knot) -> F64 { (other.x - @x).hypot(other.y - @y) }

// A parabola that leaves `start` toward `corner`, and comes to `end` from there.
fn Shape.bend(edit self, start: Knot, corner: Knot, end: Knot) {
  length = 2.0 * max(start.distance(corner), corner.distance(end))
  steps = 1 + whole((length / (start.width.sqrt() / 4.0)).floor())
  for step in 0..=steps {
    t = F64(step) / F64(steps)
    @disc(start.toward(corner, t).toward(corner.toward(end, t), t))
  }
}

// Straight strokes from knot to knot, with each corner rounded off for up to `reach` on both sides.
// Unlike a curve, it never swings out past its knots.
pub fn Shape.rounded_path(edit self, knots: [Knot], reach: F64) {
  last = knots.size - 1
  var pen = knots[0]
  for i in 1..last {
    // Two corners share the stroke between them.
    ends = [i - 1, i + 1].map(other => {
      most = if other == 0 or other == last { 1.0 } else { 0.5 }
      knots[i].toward(knots[other], min(most, reach / knots[i].distance(knots[other])))
    })

    @curve([pen, ends[0]])
    @bend(ends[0], knots[i], ends[1])
    pen = ends[1]
  }

  @curve([pen, knots[last]])
}

// Goes from b to c as t goes from 0 to 1.
fn spline(a: F64, b: F64, c: F64, d: F64, t: F64) -> F64 {
  b + 0.5 * t * (c - a + t * (2.0 * a - 5.0 * b + 4.0 * c - d + t * (3.0 * (b - c) + d - a)))
}

fn Shape.merged_spans(self) -> List<Span> {
  @spans_by_scan.values().sorted_by(spans => spans[0].scan).flat_map(spans => {
    var merged = List<Span>()
    for span in spans.sorted_by(each => each.left) { push_or_widen(edit merged, span) }
    merged
  })
}

fn Span.pixels(self) -> Rect {
  top = @scan.floor_div(scans_per_pixel)
  Rect { left: whole(@left.floor()), top, right: whole(@right.ceil()), bottom: top + 1 }
}

// Returns a canvas that's just large enough. The shape can't be empty.
pub fn Shape.rasterize(self) -> Canvas {
  spans = @merged_spans()
  var bounds = spans[0].pixels()
  for span in spans { bounds = bounds.union(span.pixels()) }

  var image = Canvas(bounds)
  for row in spans.chunks_by(span => span.pixels().top) {
    y = row[0].pixels().top
    for x in bounds.left..bounds.right {
      covered = row.sum(span => max(0.0, min(span.right, F64(x + 1)) - max(span.left, F64(x))))
      image.darken(x, y, u8(whole((covered * F64(canvas.solid) / F64(scans_per_pixel)).round())))
    }
  }

  image
}
