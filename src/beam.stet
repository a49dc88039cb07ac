// Fits beams to the staff, and paints them.
//
// A white wedge opens wherever a slanted beam pulls away from a staff line. So each bar of a beam
// has to touch a line all the way along, or else stay well clear of it all the way along. Both ends
// are on whole pixels, and that's enough to judge every column between them.
import ./canvas { Canvas, Rect, subpixels }
import ./staff { Direction, Staff, line_count }

// A stack of parallel bars over the columns from `left` up to `right`. The top edge of the top bar
// is at `top` on the left, and `drop` rows lower on the right.
pub data Beam { left: Int, right: Int, top: Int, drop: Int, bars: Int, direction: Direction }

// The part of one bar that's drawn. Bar 0 is the top one.
pub data Segment { beam: Beam, bar: Int, left: Int, right: Int }

// A stem's first column, and its notehead's position.
pub data Stem { x: Int, position: Int }

fn bar_thickness(staff: Staff) -> Int { staff.space / 2 }

// With two rows between slanted bars, each column has a pixel there that's fully white.
fn bar_pitch(staff: Staff) -> Int { bar_thickness(staff) + max(2, staff.clearance()) }

fn Beam.depth(self, staff: Staff) -> Int { (@bars - 1) * bar_pitch(staff) + bar_thickness(staff) }

// The bar for a note's first, second or third flag, counted from 0.
pub fn Beam.bar_for_flag(self, flag: Int) -> Int {
  if @direction == :up { flag } else { @bars - 1 - flag }
}

spec fn Beam.exact_drop_at(self, x: Int) -> Int {
  if @right <= @left { return 0 }
  @drop * subpixels * (2 * (x - @left) + 1) / (2 * (@right - @left))
}

// How far the beam has dropped by the middle of a column, in subpixels.
fn Beam.drop_at(self, x: Int) -> Int {
  require @left <= x < @right
  claim min(@drop, 0) * subpixels <= result <= max(@drop, 0) * subpixels
  claim result == @exact_drop_at(x)

  @drop * subpixels * (2 * (x - @left) + 1) / (2 * (@right - @left))
}

// The top and bottom of a bar in one column, in subpixels.
fn Beam.edges(self, staff: Staff, bar: Int, x: Int) -> (Int, Int) {
  top = (@top + bar * bar_pitch(staff)) * subpixels + @drop_at(x)
  (top, top + bar_thickness(staff) * subpixels)
}

pub fn Segment.paint(self, staff: Staff, edit strip: Canvas) {
  for x in @left..@right {
    (top, bottom) = @beam.edges(staff, @bar, x)
    strip.fill_column(x, top, bottom)
  }
}

pub fn Beam.bounds(self, staff: Staff) -> Rect {
  bottom = @top + max(@drop, 0) + @depth(staff)
  Rect { left: @left, top: @top + min(@drop, 0), right: @right, bottom }
}

// Whether the last pixel of the stem's first column is wholly inside this part of a bar.
pub spec fn Segment.holds_end_of(self, staff: Staff, stem: Rect) -> Bool {
  top = (@beam.top + @bar * bar_pitch(staff)) * subpixels + @beam.exact_drop_at(stem.left)
  last_row = if @beam.direction == :up { stem.top } else { stem.bottom - 1 }
  @left <= stem.left < @right
    and top <= last_row * subpixels
    and (last_row + 1) * subpixels <= top + bar_thickness(staff) * subpixels
}

// The edge between rows where a stem ends, which is near the middle of the outermost bar.
pub fn Beam.stem_tip(self, staff: Staff, x: Int) -> Int {
  require @left <= x < @right

  // The stem's last pixel is wholly inside the bar, so it neither stops short nor comes out.
  spec outermost = @edges(staff, @bar_for_flag(0), x)
  spec last_row = if @direction == :up { result } else { result - 1 }
  claim outermost.0 <= last_row * subpixels and (last_row + 1) * subpixels <= outermost.1
  claim if @bars >= 1 { @direction.sign * result * subpixels > @inner_edge(staff, x) }

  (top, bottom) = @edges(staff, @bar_for_flag(0), x)
  @direction.sign * (@direction.sign * (top + bottom)).ceil_div(2 * subpixels)
}

fn Beam.is_clean(self, staff: Staff) -> Bool {
  @bars.all_below(bar => line_count.all_below(line => @is_clean_against(staff, bar, line)))
}

fn Beam.is_clean_against(self, staff: Staff, bar: Int, line: Int) -> Bool {
  // These place the bar's top edge, counting from the line's top edge.
  start = @top + bar * bar_pitch(staff) - staff.line_top(line)
  (highest, lowest) = (start + min(@drop, 0), start + max(@drop, 0))
  (sitting, hanging) = (-bar_thickness(staff), staff.thickness())

  is_touching = sitting <= highest and lowest <= hanging
  is_touching or lowest <= sitting - staff.clearance() or highest >= hanging + staff.clearance()
}

// Whether there's white between a bar and a line that's thinner than a quarter of a space.
spec fn leaves_sliver(staff: Staff, edges: (Int, Int), line: Int) -> Bool {
  (top, bottom) = edges
  line_top = line * staff.space * subpixels
  white = max(line_top - bottom, top - line_top - staff.thickness() * subpixels)
  0 < white and (white < subpixels or 4 * white < staff.space * subpixels)
}

pub spec fn Beam.leaves_no_sliver(self, staff: Staff) -> Bool {
  every bar in 0..@bars {
    every line in 0..line_count {
      every x in @left..@right {
        if @edges(staff, bar, x) returns edges { not leaves_sliver(staff, edges, line) }
      }
    }
  }
}

pub spec fn Segment.leaves_no_sliver(self, staff: Staff) -> Bool {
  0 <= @bar < @beam.bars and @beam.leaves_no_sliver(staff)
}

// The beam's inner edge in a column, in subpixels times the direction's sign.
spec fn Beam.inner_edge(self, staff: Staff, x: Int) -> Int {
  top = @top * subpixels + @exact_drop_at(x)
  depth = ((@bars - 1) * bar_pitch(staff) + bar_thickness(staff)) * subpixels
  if @direction == :up { -(top + depth) } else { top }
}

// Whether the beam is two spaces past the middle of the stem's notehead, to within half a pixel.
pub spec fn Beam.clears(self, staff: Staff, stem: Stem) -> Bool {
  middle_in_halves = (4 - stem.position) * staff.space + staff.thickness()
  2 * @inner_edge(staff, stem.x)
    >= (@direction.sign * middle_in_halves - 1 + 4 * staff.space) * subpixels
}

// How far out the beam's inner edge has to be in a column, and how far out it would best be. Both
// are rows times the direction's sign, so that more is always farther from the notes.
data Demand { x: Int, least: Int, ideal: Int }

spec fn Beam.meets(self, staff: Staff, demands: [Demand]) -> Bool {
  every demand in demands { @inner_edge(staff, demand.x) >= demand.least * subpixels }
}

// Returns the beam that's nearest to the ideal one and leaves no sliver. `stems` go from left to
// right, and `obstacles` are the accidentals between them.
pub fn fit(
  staff: Staff,
  stems: [Stem],
  direction: Direction,
  bars: Int,
  obstacles: [Rect],
) -> Beam {
  require stems.size >= 2, 1 <= bars <= 3
  claim result.left == stems[0].x and result.right == stems[stems.size - 1].x + staff.thickness()
  claim result.bars == bars and result.direction == direction
  claim every stem in stems { result.clears(staff, stem) }
  claim result.leaves_no_sliver(staff)

  (left, right) = (stems[0].x, stems[stems.size - 1].x + staff.thickness())
  flat = Beam { left, right, top: 0, drop: 0, bars, direction }
  demands = flat.demands(staff, stems, obstacles)
  ideal_drop = flat.ideal_drop(staff, stems)

  // A flat beam outside the staff is always clean, so the search can't end empty-handed.
  outside = staff.clearance() + if direction == :up { 0 } else { staff.height() }
  fallback = flat.moved_out(staff, max(flat.reach(demands).ideal, outside))
  var best = fallback, best_cost = Int.max_value()
  for flattening in 0..=ideal_drop.abs() {
    // Either way, it leaves no sliver.
    invariant best == fallback or best.is_clean(staff)
    invariant best.meets(staff, demands)

    slanted = Beam { ..flat, drop: ideal_drop - ideal_drop.sign() * flattening }
    reach = slanted.reach(demands)

    // Losing the last of the slant hides which way the melody goes, so that costs extra.
    slant_cost = flattening + if slanted.drop == 0 { staff.space / 2 } else { 0 }
    for out in reverse reach.least..reach.ideal + staff.space {
      cost = slant_cost + (out - reach.ideal).abs()
      candidate = slanted.moved_out(staff, out)
      if cost < best_cost and candidate.is_clean(staff) { (best, best_cost) = (candidate, cost) }
    }
  }

  best
}

// Puts the left end of the inner edge this far out.
fn Beam.moved_out(self, staff: Staff, out: Int) -> Beam {
  Beam { ..self, top: if @direction == :up { -out - @depth(staff) } else { out } }
}

fn Beam.demands(self, staff: Staff, stems: [Stem], obstacles: [Rect]) -> List<Demand> {
  claim result.size >= stems.size and every demand in result { demand.least <= demand.ideal }
  claim every index, stem in stems {
    result[index].x == stem.x
      and 2 * result[index].least
        >= @direction.sign * ((4 - stem.position) * staff.space + staff.thickness())
          - 1
          + 4 * staff.space
  }

  sign = @direction.sign

  // Stems from far outside the staff go on to its middle, which keeps beams off ledger lines.
  middle = sign * staff.edge_past(0, @direction, 0) - @depth(staff)
  var demands = stems.map(stem => {
    head = sign * staff.edge_past(stem.position, @direction, 0)
    ideal = head + staff.percent(if @bars == 1 { 300 } else { 250 })
    Demand { x: stem.x, least: max(head + staff.percent(210), middle), ideal: max(ideal, middle) }
  })

  for obstacle in obstacles {
    least = max(sign * obstacle.top, sign * obstacle.bottom) + staff.clearance()
    for x in [obstacle.left - 1, obstacle.right] { demands.push(Demand { x, least, ideal: least }) }
  }

  demands
}

// What all the demands come to at the left end, given this beam's slant.
fn Beam.reach(self, demands: [Demand]) -> Demand {
  claim if every demand in demands { demand.least <= demand.ideal } { result.least <= result.ideal }
  claim every demand in demands {
    result.least * subpixels + @direction.sign * @exact_drop_at(demand.x)
      >= demand.least * subpixels
  }

  var reach = Demand { x: @left, least: Int.min_value(), ideal: Int.min_value() }
  for demand in demands {
    gained = (@direction.sign * @drop_at(demand.x)).floor_div(subpixels)
    reach.least = max(reach.least, demand.least - gained)
    reach.ideal = max(reach.ideal, demand.ideal - gained)
  }

  reach
}

// A beam follows its outer notes by a quarter of a space for each step, up to one space and a slope
// of one in five. It's flat if an inner note is nearer to it than both of those.
fn Beam.ideal_drop(self, staff: Staff, stems: [Stem]) -> Int {
  (first, last) = (stems[0].position, stems[stems.size - 1].position)
  sign = @direction.sign
  if stems.any(stem => sign * stem.position < min(sign * first, sign * last)) { return 0 }
  steps = min((first - last).abs(), 4)
  (first - last).sign() * min(staff.percent(25 * steps), (@right - @left) / 5)
}
