// The staff, fitted to the pixel grid. Every other size on the page comes from here.
//
// Rows count downward from the top line's first row. A position counts lines and spaces upward from
// the middle line, so the five lines are at -4, -2, 0, 2 and 4.

// In a smaller staff, a space can't hold a dot or a tie with white on both sides.
pub type StaffHeight = Int where 17 <= it <= 1000

// The distance from one line to the next, in pixels.
pub type Space = Int where 4 <= it <= 250

pub data Staff { space: Space }

pub const line_count = 5
pub const top_position = 4

// Which way a stem points or a tie bends. `sign` is the step from one row to the next that way.
pub table Direction | sign: Int {
  up                | -1
  down              | 1
}

pub fn Direction.opposite(self) -> Direction {
  if self == :up { :down } else { :up }
}

// The way that a lone note's stem points.
pub fn toward_middle(position: Int) -> Direction {
  if position < 0 { :up } else { :down }
}

// Returns the largest staff that's no taller than `height`.
pub fn Staff.fit(height: StaffHeight) -> Staff {
  claim result.height() <= height
  claim every other: Staff {
    if other.height() <= height { other.space <= result.space }
  }

  var staff = Staff { space: 4 }
  while Staff { space: staff.space + 1 }.height() <= height { staff.space += 1 }

  staff
}

// The thickness of staff lines, ledger lines, bar lines and stems.
pub fn Staff.thickness(self) -> Int { max(1, (@space + 2) / 8) }

pub fn Staff.height(self) -> Int { 4 * @space + @thickness() }

// The thinnest strip of white that still reads as white.
pub fn Staff.clearance(self) -> Int { (@space + 3) / 4 }

// A length in hundredths of a space, rounded to whole pixels.
pub fn Staff.percent(self, hundredths: Int) -> Int { (@space * hundredths + 50) / 100 }

// About one space, with the same whole number of rows above a line as below it.
pub fn Staff.head_height(self) -> Int { @thickness() + (@space - @thickness()).round_up(2) }

// How far a ledger line sticks out on each side of its notehead.
pub fn Staff.ledger_overhang(self, position: Int) -> Int {
  if position.abs() >= top_position + 2 { @percent(40) } else { 0 }
}

// The first row of a line, where line 0 is the top one.
pub fn Staff.line_top(self, line: Int) -> Int { line * @space }

// The middle of a line or a space, in half pixels.
pub fn Staff.center_in_halves(self, position: Int) -> Int {
  (top_position - position) * @space + @thickness()
}

// The edge between rows that's `distance` past the middle of a position, or else half a pixel short
// of that. Both directions round alike, so the staff looks the same upside down.
pub fn Staff.edge_past(self, position: Int, direction: Direction, distance: Int) -> Int {
  direction.sign * ((direction.sign * @center_in_halves(position)).floor_div(2) + distance)
}

// Rounding never moves a position: each is exactly in the middle of its line, or of the white
// between two lines. That goes for ledger lines too.
pub proof fn positions_are_centered(staff: Staff, line: i8) {
  spec top = staff.line_top(line)
  spec bottom = top + staff.thickness()
  claim staff.center_in_halves(4 - 2 * Int(line)) == top + bottom
  claim staff.center_in_halves(3 - 2 * Int(line)) == bottom + staff.line_top(Int(line) + 1)
}

test "a height is rounded down to whole pixels between lines" {
  expect [17, 20, 21, 32, 33, 57, 58, 1000].map(height => Staff.fit(height).height())
    == [17, 17, 21, 29, 33, 53, 58, 998]
}
