// Gives each bar number its column, and says where the bars under one are too narrow for it.
part of spacing

// The column for the number of a bar whose room begins at `start`. The bar line is just before
// that, unless the bar opens the line.
fn number_column(staff: Staff, index: Int, start: Int) -> Int {
  if index == 0 { start } else { start - bar_line_width(staff, :single) }
}

// What's lacking to keep the last number clear of the next event's number, or of the staff's end.
// `ends` has the events before that one, and its room runs from `start` up to `end`.
fn number_shortfall(staff: Staff, line: [Event], ends: [Int], start: Int, end: Int) -> Shortfall? {
  index = ends.size
  if line[index].bar_number is not none {
    limit = number_column(staff, index, start) - staff.space
    if overrun(staff, line[..index], ends, limit) is some(found) { return found }
  }

  if index + 1 == line.size { overrun(staff, line, ends, end - 1) } else { none }
}

// What the events under the last of these numbers lack, if it runs past `limit`.
fn overrun(staff: Staff, events: [Event], ends: [Int], limit: Int) -> Shortfall? {
  for first, event in reverse events {
    bar = event.bar_number else continue
    x = number_column(staff, first, ends[..first].last() else 0)
    return Shortfall.if_any(first, events.size, Numeral(staff, bar, x).bounds.right - limit)
  }

  none
}

pub spec fn numbers_in(events: [Event]) -> [BarNumber] {
  events.filter_map(event => event.bar_number)
}

// The search for room isn't proved, so this checks that each number has some.
fn checked_numerals(
  staff: Staff,
  line: [Event],
  slots: [Slot],
  left: Int,
  right: Int,
) -> List<Numeral> {
  claim result.map(each => each.bar) == numbers_in(line)
  claim numeral.are_apart(staff, result, left, right)

  var numerals = List<Numeral>()
  for index, event in line {
    bar = event.bar_number else continue
    next = Numeral(staff, bar, number_column(staff, index, slots[index].start))
    free = numerals.last().map(last => last.bounds.right + staff.space) else left
    if next.bounds.left < max(left, free) or next.bounds.right >= right {
      panic("a number has room")
    }

    numerals.push(next)
  }

  numerals
}
