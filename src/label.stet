// A chord name on a line of music.
import ./canvas { Canvas, Rect }
import ./numeral { Numeral }
import ./staff { Staff }

// `bounds` is the name's ink, in the page's columns and in rows from the baseline.
pub data Label { name: Text, bounds: Rect }

// Whether the labels go from left to right between these columns, a space or more apart.
pub spec fn are_apart(staff: Staff, labels: [Label], left: Int, right: Int) -> Bool {
  every index, label in labels {
    left <= label.bounds.left
      and label.bounds.right < right
      and (index == 0 or labels[index - 1].bounds.right + staff.space <= label.bounds.left)
  }
}

// Whether the music has no ink in these columns that's above both this row and the staff.
spec fn is_white_above(music: Canvas, left: Int, right: Int, row: Int) -> Bool {
  every y in music.bounds.top..min(row, 0) {
    every x in music.bounds.left..music.bounds.right {
      if left <= x < right and music.ink(x, y) returns ink { ink == 0 }
    }
  }
}

// Whether there's half a space of white between the label and all of the music under it or just
// beside it, and a space between it and the staff.
pub spec fn Label.clears(self, staff: Staff, baseline: Int, music: Canvas) -> Bool {
  (bottom, side) = (baseline + @bounds.bottom, staff.clearance())
  bottom <= -staff.space
    and is_white_above(
      music,
      @bounds.left - side,
      @bounds.right + side,
      bottom + (staff.space + 1) / 2,
    )
}

// Whether the label is half a space above the number, or too far to one side to be read with it.
pub spec fn Label.stands_off(self, staff: Staff, baseline: Int, number: Rect) -> Bool {
  2 * (number.top - baseline - @bounds.bottom) >= staff.space
    or number.left - @bounds.right >= 2 * staff.space
    or @bounds.left - number.right >= 2 * staff.space
}

// The lowest baseline that keeps every label clear of the line's painted music and its numbers.
pub fn baseline(staff: Staff, labels: [Label], music: Canvas, numerals: [Numeral]) -> Int {
  claim every label in labels { label.clears(staff, result, music) }
  claim every label in labels {
    every number in numerals { label.stands_off(staff, result, number.bounds) }
  }

  var lowest = -staff.space
  for label in labels {
    ink = label.bounds
    top = min(
      highest_ink(music, ink.left - staff.clearance(), ink.right + staff.clearance()),
      highest_number(numerals, ink.left - 2 * staff.space, ink.right + 2 * staff.space),
    )

    lowest = min(lowest, min(top - staff.space.ceil_div(2), -staff.space) - ink.bottom)
  }

  lowest
}

// The first row that has ink in these columns, or else the top of the staff.
fn highest_ink(music: Canvas, left: Int, right: Int) -> Int {
  claim is_white_above(music, left, right, result)

  for y in music.bounds.top..0 {
    for x in left..right {
      if music.ink(x, y) > 0 { return y }
    }
  }

  0
}

// The first row of any number that reaches into these columns, or else the top of the staff.
fn highest_number(numerals: [Numeral], left: Int, right: Int) -> Int {
  var top = 0
  for number in numerals {
    if left < number.bounds.right and number.bounds.left < right {
      top = min(top, number.bounds.top)
    }
  }

  top
}
