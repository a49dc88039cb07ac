// Gives each bar number its column, and says where the bars under one are too narrow for it.
import ./measuring { Shortfall, bar_line_width }
import ./notation { Event }
import ./numeral { Numeral }
import ./staff { Staff }

// The column for the number of a bar whose room begins at `start`. The bar line is just before
// that, unless the bar opens the line.
pub fn column(staff: Staff, index: Int, start: Int) -> Int {
  if index == 0 { start } else { start - bar_line_width(staff, :single) }
}

// What has to grow to keep the last number clear of the next event's number, or of the staff's end.
// `ends` has the events before that one, and its room runs from `start` up to `end`.
pub fn shortfall(staff: Staff, line: [Event], ends: [Int], start: Int, end: Int) -> Shortfall? {
  index = ends.size
  if line[index].bar_number is not none {
    limit = column(staff, index, start) - staff.space
    if overrun(staff, line[..index], ends, limit) is some(found) { return found }
  }

  if index + 1 == line.size { overrun(staff, line, ends, end - 1) } else { none }
}

// What has to grow under the last of these numbers, if it runs past `limit`.
fn overrun(staff: Staff, events: [Event], ends: [Int], limit: Int) -> Shortfall? {
  for first, event in reverse events {
    bar = event.bar_number else continue
    x = column(staff, first, ends[..first].last() else 0)
    return Shortfall.if_any(first, events.size, Numeral(staff, bar, x).bounds.right - limit)
  }

  none
}
