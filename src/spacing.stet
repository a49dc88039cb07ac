// Breaks a melody into lines, and gives each note a whole-pixel column in its line.
import ./font { Font }
import ./glyphs
import ./notation { BarLine, Event }
import ./staff { Staff, toward_middle }
import ./tie

// The widths that an event takes up, from left to right.
data Extent {
  lead: Int,  // All that comes before the notehead or the rest.
  body: Int,  // That, with its flag and dots.
  gap: Int,   // White that shows its length. Only this stretches.
  bar_line: Int,
}

fn Extent.total(self) -> Int { @lead + @body + @gap + @bar_line }

// An event's columns: where its room starts, where its notehead or rest does, and where its room
// ends.
pub data Slot { start: Int, x: Int, end: Int }

pub fn bar_line_width(staff: Staff, bar_line: BarLine?) -> Int {
  match bar_line {
    none => 0
    some(:single) => staff.thickness()
    some(:final) => staff.thickness() + 2 * staff.percent(45)
  }
}

pub fn accidental_room(font: Font, event: Event) -> Int {
  alteration = event.accidental else return 0
  font.width(glyphs.accidental(alteration)) + font.staff.clearance()
}

pub fn dot_pitch(font: Font) -> Int { font.staff.percent(35) + font.width(:dot) }

// A beam doesn't carry on to the next line, so a note that's cut off from its beam gets flags.
fn is_beamed(line: [Event], index: Int) -> Bool {
  (index > 0 and line[index - 1].is_beamed_to_next)
    or (index + 1 < line.size and line[index].is_beamed_to_next)
}

// The width of a rest, or of a notehead and the ledger lines or flag that stick out to its right.
pub fn undotted_width(font: Font, line: [Event], index: Int) -> Int {
  value = line[index].length.value
  position = line[index].position else return font.width(glyphs.rest(value))
  has_flag_beside =
    value.flags > 0 and not is_beamed(line, index) and toward_middle(position) == :up
  flag = if has_flag_beside { font.width(:short_flag_up) - font.staff.thickness() } else { 0 }
  font.width(glyphs.head(value)) + max(flag, font.staff.ledger_overhang(position))
}

fn extent(font: Font, line: [Event], index: Int) -> Extent {
  require 0 <= index < line.size
  claim never panics
  claim 0 <= result.lead <= 10 * font.staff.space and 0 < result.body <= 20 * font.staff.space
  claim 3 <= result.gap <= 5 * font.staff.space and 0 <= result.bar_line <= 2 * font.staff.space

  (staff, event) = (font.staff, line[index])
  var lead = accidental_room(font, event)
  if event.position is some(position) { lead += staff.ledger_overhang(position) }
  if index == 0 or line[index - 1].bar_line is not none { lead += staff.space }

  if index == 0 and event.ends_tie { lead = max(lead, tie.room(staff)) }

  // A note that's four times as long gets twice the white.
  gap = staff.percent((1000 * event.length.ticks()).isqrt())
  Extent {
    lead,
    body: undotted_width(font, line, index) + event.length.dots * dot_pitch(font),
    gap: if event.starts_tie { max(gap, tie.room(staff)) } else { gap },
    bar_line: bar_line_width(staff, event.bar_line),
  }
}

// The least width that a line's first `count` events need.
pub spec fn needed_width(font: Font, line: [Event], count: Int) -> Int {
  range_list(0, min(count, line.size)).sum(index => extent(font, line, index).total())
}

// The least width that these events need as a line of their own.
pub fn natural_width(font: Font, line: [Event]) -> Int {
  claim result == needed_width(font, line, line.size)

  var width = 0
  for index in 0..line.size { width += extent(font, line, index).total() }

  width
}

// How many events fit in `room`. An event's extent may depend on whether the line ends there.
fn fitting_count(font: Font, events: [Event], room: Int) -> Int {
  claim 0 <= result <= events.size
  claim every count in 1..=result { needed_width(font, events[..count], count) <= room }
  claim result == events.size or needed_width(font, events[..result + 1], result + 1) > room

  var used = 0
  for index in 0..events.size {
    invariant used == needed_width(font, events, index)
    invariant every count in 1..=index { needed_width(font, events[..count], count) <= room }

    prove every at in 0..index {
      extent(font, events[..index + 1], at) == extent(font, events, at)
    }

    prove needed_width(font, events[..index + 1], index) == used
    if used + extent(font, events[..index + 1], index).total() > room { return index }
    used += extent(font, events, index).total()
  }

  events.size
}

// How many events go on the next line, which is 0 if not even one fits. A line ends at a bar line
// if it can, and failing that, between beams.
pub fn line_length(font: Font, events: [Event], room: Int) -> Int {
  claim 0 <= result <= events.size
  claim if result > 0 { needed_width(font, events[..result], result) <= room }
  claim if events.size > 0 and needed_width(font, events[..1], 1) <= room { result > 0 }

  fitting = events[..fitting_count(font, events, room)]
  if fitting.find_last_where(event => event.bar_line is not none) is some(last) { return last + 1 }
  if fitting.find_last_where(event => not event.is_beamed_to_next) is some(last) { return last + 1 }
  fitting.size
}

// A rest that has a bar to itself stands in the middle of it.
fn is_silent_bar(event: Event) -> Bool {
  event.position is none and event.onset == 0 and event.bar_line is not none
}

// Whether the slot holds all that's drawn for the event, with white after it, and room for its
// ties.
pub spec fn has_room(font: Font, line: [Event], index: Int, slot: Slot) -> Bool {
  if not 0 <= index < line.size { return false }
  (staff, event) = (font.staff, line[index])
  body = undotted_width(font, line, index) + event.length.dots * dot_pitch(font)
  (before, after) =
    (slot.x - slot.start, slot.end - bar_line_width(staff, event.bar_line) - slot.x - body)
  position = event.position else return before >= 0 and after > 0
  before >= accidental_room(font, event) + staff.ledger_overhang(position)
    and (index > 0 or not event.ends_tie or before >= tie.room(staff))
    and after >= if event.starts_tie { tie.room(staff) } else { 1 }
}

// Whether the slots follow one another from `left` up to `right`, each with room for its event.
pub spec fn fills(font: Font, line: [Event], slots: [Slot], left: Int, right: Int) -> Bool {
  slots.size == line.size and every index, slot in slots {
    has_room(font, line, index, slot)
      and slot.start == if index == 0 { left } else { slots[index - 1].end }
      and slot.end <= right
  }
}

// Spreads a line's events over the columns from `left` up to `right`.
pub fn justify(font: Font, line: [Event], left: Int, right: Int) -> List<Slot> {
  proved require needed_width(font, line, line.size) <= right - left
  claim fills(font, line, result, left, right)

  extents = List.filled_by(line.size, index => extent(font, line, index))
  var spare = right - left - extents.sum(each => each.total())
  var gaps_left = extents.sum(each => each.gap)
  var slots = List<Slot>(), start = left
  prove every each in extents { each.gap >= 3 and each.total() >= 0 }
  prove extents.sum(each => each.total()) == needed_width(font, line, line.size)
  for index, each in extents {
    invariant slots.size == index and start == if index == 0 { left } else { slots[index - 1].end }
    invariant spare >= 0 and gaps_left == extents[index..].sum(rest => rest.gap)
    invariant start + spare + extents[index..].sum(rest => rest.total()) == right
    invariant every at, slot in slots { has_room(font, line, at, slot) and slot.end <= right }

    prove 0 < each.gap <= gaps_left
    stretch = spare * each.gap / gaps_left
    prove 0 <= stretch <= spare
    spare -= stretch
    gaps_left -= each.gap
    end = start + each.total() + stretch
    x = if is_silent_bar(line[index]) {
      (start + end - each.bar_line - each.body) / 2
    } else {
      start + each.lead
    }

    slots.push(Slot { start, x, end })
    start = end
  }

  slots
}
