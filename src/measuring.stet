// Measures the room that notes and rests take along a line, apart from any names or numbers.
import ./font { Font }
import ./glyphs
import ./notation { BarLine, Event }
import ./staff { Staff, toward_middle }
import ./tie

// The widths that an event takes up, from left to right.
pub data Extent {
  lead: Int,  // All that comes before the notehead or the rest.
  body: Int,  // That, with its flag and dots.
  gap: Int,   // White that shows its length. Only this stretches.
  bar_line: Int,
}

pub fn Extent.total(self) -> Int { @lead + @body + @gap + @bar_line }

pub spec fn total_width(extents: [Extent]) -> Int {
  extents.sum(each => each.lead + each.body + each.gap + each.bar_line)
}

pub fn bar_line_width(staff: Staff, bar_line: BarLine?) -> Int {
  match bar_line {
    none => 0
    some(:single) => staff.thickness()
    some(:final) => staff.thickness() + 2 * staff.percent(45)
  }
}

pub fn accidental_room(font: Font, event: Event) -> Int {
  alteration = event.accidental else return 0
  font.width(glyphs.accidental(alteration)) + font.staff.clearance()
}

pub fn dot_pitch(font: Font) -> Int { font.staff.percent(35) + font.width(:dot) }

// A beam doesn't carry on to the next line, so a note that's cut off from its beam gets flags.
fn is_beamed(line: [Event], index: Int) -> Bool {
  (index > 0 and line[index - 1].is_beamed_to_next)
    or (index + 1 < line.size and line[index].is_beamed_to_next)
}

// The width of a rest, or of a notehead and the ledger lines or flag that stick out to its right.
pub fn undotted_width(font: Font, line: [Event], index: Int) -> Int {
  value = line[index].length.value
  position = line[index].position else return font.width(glyphs.rest(value))
  has_flag_beside =
    value.flags > 0 and not is_beamed(line, index) and toward_middle(position) == :up
  flag = if has_flag_beside { font.width(:short_flag_up) - font.staff.thickness() } else { 0 }
  font.width(glyphs.head(value)) + max(flag, font.staff.ledger_overhang(position))
}

pub fn extent(font: Font, line: [Event], index: Int) -> Extent {
  require 0 <= index < line.size
  claim never panics
  claim 0 <= result.lead <= 10 * font.staff.space and 0 < result.body <= 20 * font.staff.space
  claim 3 <= result.gap <= 5 * font.staff.space and 0 <= result.bar_line <= 2 * font.staff.space

  (staff, event) = (font.staff, line[index])
  var lead = accidental_room(font, event)
  if event.position is some(position) { lead += staff.ledger_overhang(position) }
  if index == 0 or line[index - 1].bar_line is not none { lead += staff.space }

  if index == 0 and event.ends_tie { lead = max(lead, tie.room(staff)) }

  // A note that's four times as long gets twice the white.
  gap = staff.percent((1000 * event.length.ticks()).isqrt())
  Extent {
    lead,
    body: undotted_width(font, line, index) + event.length.dots * dot_pitch(font),
    gap: if event.starts_tie { max(gap, tie.room(staff)) } else { gap },
    bar_line: bar_line_width(staff, event.bar_line),
  }
}

// Whether the two are the same, except that the first may have a wider gap.
pub spec fn Extent.is_widened_from(self, other: Extent) -> Bool {
  @lead == other.lead and @body == other.body and @bar_line == other.bar_line and @gap >= other.gap
}

pub spec fn are_widened(font: Font, line: [Event], extents: [Extent]) -> Bool {
  extents.size == line.size
    and every index, each in extents { each.is_widened_from(extent(font, line, index)) }
}

// The events from `first` up to `end` have to grow by at least this many pixels between them.
pub data Shortfall { first: Int, end: Int, pixels: Int }

pub fn Shortfall.if_any(first: Int, end: Int, pixels: Int) -> Shortfall? {
  if pixels > 0 { Shortfall { first, end, pixels } } else { none }
}

// Shares out pixels in proportion to the gaps.
pub fn widen(edit extents: [Extent], pixels: Int) {
  require pixels >= 0
  proved require every each in extents { each.gap > 0 }
  claim every index, each in extents { each.is_widened_from((old extents)[index]) }
  claim total_width(extents) <= total_width(old extents) + pixels

  var spare = pixels, gaps_left = extents.sum(each => each.gap)
  for index in 0..extents.size {
    invariant spare >= 0 and gaps_left == (old extents)[index..].sum(rest => rest.gap)
    invariant total_width(extents) + spare == total_width(old extents) + pixels

    edit each = extents[index]
    stretch = spare * each.gap / gaps_left
    spare -= stretch
    gaps_left -= each.gap
    each.gap += stretch
  }
}

// The line's extents, with `stretch` shared among their gaps.
pub fn stretched_extents(font: Font, line: [Event], stretch: Int) -> List<Extent> {
  require stretch >= 0
  claim are_widened(font, line, result)
  claim total_width(result) <= bare_width_up_to(font, line, line.size) + stretch

  var extents = List.filled_by(line.size, index => extent(font, line, index))
  if stretch > 0 { widen(edit extents, stretch) }
  extents
}

// What `bare_width` means, for just the first `count` events of the line.
pub spec fn bare_width_up_to(font: Font, line: [Event], count: Int) -> Int {
  range_list(0, min(count, line.size)).sum(index => extent(font, line, index).total())
}

// The width of these events as a line of their own, with no stretch, no names and no numbers.
pub fn bare_width(font: Font, line: [Event]) -> Int {
  claim result == bare_width_up_to(font, line, line.size)

  var width = 0
  for index in 0..line.size { width += extent(font, line, index).total() }

  width
}

// How many events would fit in `room` without their names and numbers. An event's extent may depend
// on whether the line ends there.
pub fn bare_count_within(font: Font, events: [Event], room: Int) -> Int {
  claim 0 <= result <= events.size
  claim every count in 1..=result { bare_width_up_to(font, events[..count], count) <= room }
  claim result == events.size or bare_width_up_to(font, events[..result + 1], result + 1) > room

  var used = 0
  for index in 0..events.size {
    invariant used == bare_width_up_to(font, events, index)
    invariant every count in 1..=index { bare_width_up_to(font, events[..count], count) <= room }

    prove every at in 0..index {
      extent(font, events[..index + 1], at) == extent(font, events, at)
    }

    prove bare_width_up_to(font, events[..index + 1], index) == used
    if used + extent(font, events[..index + 1], index).total() > room { return index }
    used += extent(font, events, index).total()
  }

  events.size
}
