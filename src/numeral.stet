// A bar number on a line of music.
import ./canvas { Rect }
import ./lettering
import ./notation { BarNumber }
import ./staff { Staff }

// `bounds` is the number's ink. Its bottom is row 0 until the number is raised over the music.
pub data Numeral { bar: BarNumber, bounds: Rect }

pub fn Numeral.new(staff: Staff, bar: BarNumber, left: Int) -> Numeral {
  Numeral { bar, bounds: lettering.bounds(lettering.number_height(staff), "{bar}").moved(left, 0) }
}

// Whether the numerals go from left to right between these columns, a space or more apart.
pub spec fn are_apart(staff: Staff, numerals: [Numeral], left: Int, right: Int) -> Bool {
  every index, numeral in numerals {
    left <= numeral.bounds.left
      and numeral.bounds.right < right
      and (index == 0 or numerals[index - 1].bounds.right + staff.space <= numeral.bounds.left)
  }
}
