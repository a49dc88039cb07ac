// Gives each note, name and number of a line its whole-pixel column.
import ./canvas { Rect }
import ./fitting { fits }
import ./font { Font }
import ./label { Label, are_apart }
import ./measuring {
  Extent, accidental_room, are_widened, bar_line_width, dot_pitch, extent, total_width,
  undotted_width,
}
import ./notation { BarNumber, Event }
import ./numbering
import ./numeral { Numeral }
import ./staff { Staff }
import ./tie

// An event's columns: where its room starts, where its notehead or rest does, and where its room
// ends.
pub data Slot { start: Int, x: Int, end: Int }

// Whether the slot holds all that's drawn for the event, with white after it, and room for its
// ties.
pub spec fn has_room(font: Font, line: [Event], index: Int, slot: Slot) -> Bool {
  if not 0 <= index < line.size { return false }
  (staff, event) = (font.staff, line[index])
  body = undotted_width(font, line, index) + event.length.dots * dot_pitch(font)
  (before, after) =
    (slot.x - slot.start, slot.end - bar_line_width(staff, event.bar_line) - slot.x - body)
  position = event.position else return before >= 0 and after > 0
  before >= accidental_room(font, event) + staff.ledger_overhang(position)
    and (index > 0 or not event.ends_tie or before >= tie.room(staff))
    and after >= if event.starts_tie { tie.room(staff) } else { 1 }
}

// Whether the slots follow one another from `left` up to `right`, each with room for its event.
pub spec fn fills(font: Font, line: [Event], slots: [Slot], left: Int, right: Int) -> Bool {
  slots.size == line.size and every index, slot in slots {
    has_room(font, line, index, slot)
      and slot.start == if index == 0 { left } else { slots[index - 1].end }
      and slot.end <= right
  }
}

pub data Layout { slots: List<Slot>, labels: List<Label>, numerals: List<Numeral> }

// Spreads a line's events over the columns from `left` up to `right`.
pub fn justify(font: Font, line: [Event], left: Int, right: Int) -> Layout {
  proved require fits(font, line, right - left)
  claim fills(font, line, result.slots, left, right)
  claim result.labels.map(label => label.name) == names_in(line)
  claim are_apart(font.staff, result.labels, left, right)
  claim result.numerals.map(each => each.bar) == numbers_in(line)
  claim numeral.are_apart(font.staff, result.numerals, left, right)

  fullest = fitting.fullest_spread(font, line, right - left)
  slots = slots_for(font, line, fullest.extents, left, right)
  names = fullest.names.settle(font, line, fullest.extents, right - left)
  labels = checked_labels(font.staff, line, slots, names, left, right)
  Layout { slots, labels, numerals: checked_numerals(font.staff, line, slots, left, right) }
}

// The last slot takes any columns that are left over.
fn slots_for(font: Font, line: [Event], extents: [Extent], left: Int, right: Int) -> List<Slot> {
  proved require are_widened(font, line, extents)
  proved require total_width(extents) <= right - left
  claim fills(font, line, result, left, right)

  var slots = List<Slot>(), start = left
  prove every each in extents { each.lead + each.body + each.gap + each.bar_line >= 0 }
  for index, each in extents {
    invariant slots.size == index and start == if index == 0 { left } else { slots[index - 1].end }
    invariant start + total_width(extents[index..]) <= right
    invariant every at, slot in slots { has_room(font, line, at, slot) and slot.end <= right }

    prove each.is_widened_from(extent(font, line, index))
    prove total_width(extents[index + 1..]) >= 0
    prove total_width(extents[index..])
      == total_width(extents[index + 1..]) + each.lead + each.body + each.gap + each.bar_line
    end = if index + 1 == extents.size { right } else { start + each.total() }
    x = if line[index].is_silent_bar() {
      (start + end - each.bar_line - each.body) / 2
    } else {
      start + each.lead
    }

    prove end >= start + each.total()
    prove has_room(font, line, index, Slot { start, x, end })
    slots.push(Slot { start, x, end })
    start = end
  }

  slots
}

pub spec fn names_in(events: [Event]) -> [Text] {
  events.flat_map(event => event.chords.map(chord => chord.name))
}

// Whether a name that begins in column `x` reads as starting with its event, or else is at least
// three quarters as far through the event's room as its beat is.
fn is_over(staff: Staff, event: Event, slot: Slot, delay: Int, x: Int) -> Bool {
  onset = if event.is_silent_bar() { slot.start + staff.space } else { slot.x }
  if delay == 0 { return x == onset }
  end = slot.end - bar_line_width(staff, event.bar_line)
  x < end and 4 * event.length.ticks() * (x - onset) >= 3 * delay * (end - onset)
}

// The search for room isn't proved, so this checks each name's place against the slots.
fn checked_labels(
  staff: Staff,
  line: [Event],
  slots: [Slot],
  names: [Rect],
  left: Int,
  right: Int,
) -> List<Label> {
  claim result.map(label => label.name) == names_in(line)
  claim are_apart(staff, result, left, right)

  var labels = List<Label>()
  for index, event in line {
    invariant labels.map(label => label.name) == names_in(line[..index])

    for chord in event.chords {
      bounds = names[labels.size].moved(left, 0)
      free = labels.last().map(last => last.bounds.right + staff.space) else left
      if not is_over(staff, event, slots[index], chord.delay, bounds.left) {
        panic("a name is over the place where it starts")
      }

      if bounds.left < max(left, free) or bounds.right >= right { panic("a name has room") }
      labels.push(Label { name: chord.name, bounds })
    }

    if event.bar_line is not none and labels.last() is some(last) {
      bar_line = slots[index].end - bar_line_width(staff, event.bar_line)
      if last.bounds.right >= bar_line { panic("a name ends before its bar line") }
    }
  }

  labels
}

pub spec fn numbers_in(events: [Event]) -> [BarNumber] {
  events.filter_map(event => event.bar_number)
}

// The search for room isn't proved, so this checks that each number has some.
fn checked_numerals(
  staff: Staff,
  line: [Event],
  slots: [Slot],
  left: Int,
  right: Int,
) -> List<Numeral> {
  claim result.map(each => each.bar) == numbers_in(line)
  claim numeral.are_apart(staff, result, left, right)

  var numerals = List<Numeral>()
  for index, event in line {
    bar = event.bar_number else continue
    next = Numeral(staff, bar, numbering.column(staff, index, slots[index].start))
    free = numerals.last().map(last => last.bounds.right + staff.space) else left
    if next.bounds.left < max(left, free) or next.bounds.right >= right {
      panic("a number has room")
    }

    numerals.push(next)
  }

  numerals
}
