// A bar number on a line of music.
import ./canvas { Canvas, Rect }
import ./lettering
import ./notation { BarNumber }
import ./staff { Staff }

// `bounds` is the number's ink. Its bottom is row 0 until the number is raised over the music.
pub data Numeral { bar: BarNumber, bounds: Rect }

pub fn Numeral.new(staff: Staff, bar: BarNumber, left: Int) -> Numeral {
  Numeral { bar, bounds: lettering.bounds(lettering.number_height(staff), "{bar}").moved(left, 0) }
}

// Whether the numerals go from left to right between these columns, a space or more apart.
pub spec fn are_apart(staff: Staff, numerals: [Numeral], left: Int, right: Int) -> Bool {
  every index, numeral in numerals {
    left <= numeral.bounds.left
      and numeral.bounds.right < right
      and (index == 0 or numerals[index - 1].bounds.right + staff.space <= numeral.bounds.left)
  }
}

// Whether the music has no ink in this row between these columns.
spec fn is_white(music: Canvas, left: Int, right: Int, y: Int) -> Bool {
  y < music.bounds.top or every x in left..right {
    if music.ink(x, y) returns ink { ink == 0 }
  }
}

// Whether there's a space between the numeral and the staff, and half a space of white all around
// it.
pub spec fn Numeral.clears(self, staff: Staff, music: Canvas) -> Bool {
  white = (staff.space + 1) / 2
  @bounds.bottom <= -staff.space and every y in @bounds.top - white..@bounds.bottom + white {
    is_white(music, @bounds.left - white, @bounds.right + white, y)
  }
}

// Moves the numeral to the lowest place that's clear of the line's painted music.
pub fn Numeral.raised_over(self, staff: Staff, music: Canvas) -> Numeral {
  claim result.clears(staff, music)
  claim result
    == Numeral { ..self, bounds: @bounds.moved(0, result.bounds.bottom - @bounds.bottom) }

  white = staff.space.ceil_div(2)
  var bottom = -staff.space, y = bottom + white
  while y > max(bottom - @bounds.height() - white, music.bounds.top) {
    y -= 1
    if has_ink(music, @bounds.left - white, @bounds.right + white, y) { bottom = y - white }
  }

  Numeral { ..self, bounds: @bounds.moved(0, bottom - @bounds.bottom) }
}

fn has_ink(music: Canvas, left: Int, right: Int, y: Int) -> Bool {
  claim result or is_white(music, left, right, y)

  for x in left..right {
    if music.ink(x, y) > 0 { return true }
  }

  false
}
