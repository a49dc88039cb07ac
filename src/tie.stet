// Fits ties between noteheads, and paints them.
//
// A tie that crossed a staff line at a shallow angle would blur into it. So inside the staff, a tie
// does all of its bending in one space, and its crown lies on whole pixels with white on both
// sides.
import ./canvas { Canvas, Rect, subpixels }
import ./staff { Direction, Staff, line_count, top_position }

// The tips are in two corners of `bounds`, and the crown runs along the opposite side.
pub data Tie { bounds: Rect, direction: Direction }

fn crown_thickness(staff: Staff) -> Int { (staff.space + 4) / 5 }

// The tie has no row in common with the line, and there's a white row between its crown and the
// line.
spec fn is_clear_of_line(staff: Staff, tie: Tie, line: Int) -> Bool {
  (line_top, line_bottom) = (line * staff.space, line * staff.space + staff.thickness())
  crown_top = if tie.direction == :up {
    tie.bounds.top
  } else {
    tie.bounds.bottom - crown_thickness(staff)
  }

  (tie.bounds.bottom <= line_top and crown_top + crown_thickness(staff) < line_top)
    or (tie.bounds.top >= line_bottom and crown_top > line_bottom)
}

// Whether the tie is about two spaces wide or more, has room to bend, and is clear of every line.
pub spec fn Tie.is_legible(self, staff: Staff) -> Bool {
  @bounds.right - @bounds.left >= 2 * staff.space - 1
    and @bounds.bottom - @bounds.top > crown_thickness(staff)
    and every line in 0..line_count { is_clear_of_line(staff, self, line) }
}

// The white that a tie needs between the two things that it's fitted between.
pub fn room(staff: Staff) -> Int { staff.percent(260) }

// `first` and `second` are the noteheads, each with whatever else is in the tie's way there.
pub fn fit(staff: Staff, position: Int, direction: Direction, first: Rect, second: Rect) -> Tie {
  proved require first.left <= first.right and second.left <= second.right
  proved require second.left - first.right >= room(staff)
  claim result.is_legible(staff) and result.direction == direction
  claim result.bounds.is_apart_from(first) and result.bounds.is_apart_from(second)

  // Each tip is over its box, or just beside it.
  claim first.left <= result.bounds.left <= first.right + staff.clearance()
  claim second.left - staff.clearance() <= result.bounds.right <= second.right

  (tip, crown) = tip_and_crown(staff, position, direction, second.left - first.right)

  // A tip goes over its notehead if there's white between them, and otherwise beside it.
  gap = staff.clearance()
  left = if passes_over(first, direction, tip) {
    first.right - first.width() / 3
  } else {
    first.right + gap
  }

  right = if passes_over(second, direction, tip) {
    second.left + second.width() / 3
  } else {
    second.left - gap
  }

  (top, bottom) = if direction == :up { (-crown, -tip) } else { (tip, crown) }
  Tie { bounds: Rect { left, top, right, bottom }, direction }
}

fn passes_over(obstacle: Rect, direction: Direction, tip: Int) -> Bool {
  tip > if direction == :up { -obstacle.top } else { obstacle.bottom }
}

// Both are rows times the direction's sign, so that more is always farther from the notes.
fn tip_and_crown(staff: Staff, position: Int, direction: Direction, span: Int) -> (Int, Int) {
  sign = direction.sign
  margin = staff.space / 5

  // The tie lies just past the note's own line, or past the next one if the note is in a space.
  line = if position % 2 == 0 { position } else { position - sign }
  if -sign * line < top_position {
    edge = (sign * staff.center_in_halves(line) + staff.thickness()) / 2
    return (edge + margin, edge + staff.space - staff.thickness() - max(1, staff.space / 7))
  }

  // Outside the staff, a longer tie can rise higher.
  tip = (sign * staff.center_in_halves(position) + staff.head_height()).ceil_div(2) + max(1, margin)
  (tip, tip + crown_thickness(staff) + (span / 8).clamp(staff.percent(40), staff.percent(80)))
}

// Each shoulder is a parabola, and a long tie is level between them. The inner edge rises less than
// the outer one, which tapers the tips.
pub fn Tie.paint(self, staff: Staff, edit strip: Canvas) {
  (top, bottom) = (@bounds.top * subpixels, @bounds.bottom * subpixels)
  thickest = crown_thickness(staff) * subpixels
  thinnest = max(thickest / 4, subpixels * 2 / 3)
  shoulder = min(@bounds.width() - 2, 5 * staff.space)  // In half pixels, as `remaining` is.
  for x in @bounds.left..@bounds.right {
    remaining = max(shoulder - 2 * min(x - @bounds.left, @bounds.right - 1 - x), 0)
    (fallen, whole) = (remaining * remaining, shoulder * shoulder)
    outer = (bottom - top - thinnest) * fallen / whole
    inner = thickest + (bottom - top - thickest) * fallen / whole
    match @direction {
      :up => strip.fill_column(x, top + outer, top + inner)
      :down => strip.fill_column(x, bottom - inner, bottom - outer)
    }
  }
}
