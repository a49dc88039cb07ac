// Says how wide some events are as a line of their own, and whether they fit a given room.
//
// A name may mostly overhang the last event of a split bar. One that starts partway through that
// event can't, since it stands in proportion to the event's room, which then runs to the end of the
// staff. So a line is first laid out open, as if more might follow. Closing it widens the last
// event until such a name is inside. That can take a lot of width, which has three effects:
// - A line that can't be closed in its room may fit with more events for the name to reach over.
// - So the narrowest line isn't always the first event alone.
// - Stretch can bring the name into proportion, so a line may fit only when it's stretched.
// Each search here goes by the open line's width, which has no such jump, and closes it afterward.
import ./crowding { OpenLine }
import ./font { Font }
import ./measuring { Extent, are_widened, bare_width, bare_width_up_to, total_width }
import ./naming { Names }
import ./notation { Event }

// A closed line, with room for its names and numbers. A name that starts with its note may still
// overhang the last event, so `width` can be more than the extents add up to.
pub data Spread { extents: List<Extent>, names: Names, width: Int }

// Whether the line has no names and no numbers.
fn is_bare(line: [Event]) -> Bool {
  line.all(event => event.chords.is_empty() and event.bar_number is none)
}

// Whether the line ends inside a bar, with a name that starts partway through its last event.
fn ends_under_later_name(line: [Event]) -> Bool {
  last = line.last() else return false
  last.bar_line is none and last.chords.any(chord => chord.delay > 0)
}

fn close(take open: OpenLine) -> Spread {
  claim are_widened((old open).font, (old open).events, result.extents)
  claim total_width(result.extents) <= result.width
  claim bare_width_up_to((old open).font, (old open).events, (old open).events.size) <= result.width

  while ends_under_later_name(open.events) and open.overhang() > 0 {
    open.widen_last(open.overhang())
  }

  width = open.width()
  Spread { extents: open.extents, names: open.names, width }
}

// Shares `stretch` among all of the gaps, and then makes room for the names and numbers.
fn spread(font: Font, line: [Event], stretch: Int) -> Spread {
  require stretch >= 0
  claim are_widened(font, line, result.extents)
  claim total_width(result.extents) <= result.width
  claim bare_width_up_to(font, line, line.size) <= result.width
  claim if is_bare(line) {
    result.width <= bare_width_up_to(font, line, line.size) + stretch
  }

  if not is_bare(line) { return close(OpenLine(font, line, stretch)) }
  extents = measuring.stretched_extents(font, line, stretch)
  width = extents.sum(each => each.total())
  Spread { extents, names: Names(font.staff, line), width }
}

// The line's width with its names and numbers, but with no stretch.
pub fn unstretched_width(font: Font, line: [Event]) -> Int {
  claim result >= bare_width_up_to(font, line, line.size)

  if is_bare(line) { bare_width(font, line) } else { spread(font, line, 0).width }
}

// The width of a last line that has room to spare, whose notes are only stretched by a third.
pub fn last_line_width(font: Font, line: [Event]) -> Int {
  max(unstretched_width(font, line), spread(font, line, bare_width(font, line) / 3).width)
}

// The spread that's stretched the most and still fits in `room`, if one is found.
pub fn fullest_spread(font: Font, line: [Event], room: Int) -> Spread {
  proved require bare_width_up_to(font, line, line.size) <= room
  claim are_widened(font, line, result.extents)
  claim total_width(result.extents) <= result.width
  claim if unstretched_width(font, line) returns width { width > room or result.width <= room }

  spare = room - bare_width(font, line)
  if is_bare(line) { return spread(font, line, spare) }
  var open = OpenLine(font, line, spare)
  if open.width() > room {
    most = most_stretch(spare, stretch => OpenLine(font, line, stretch).width() <= room)
    open = OpenLine(font, line, most)
  }

  closed = close(open)
  if closed.width <= room { return closed }
  spread(font, line, most_stretch(spare, stretch => spread(font, line, stretch).width <= room))
}

// Searches below `too_much` for the most stretch that still fits, or else gives 0.
fn most_stretch(too_much: Int, still_fits: fn(Int) -> Bool) -> Int {
  claim result == 0 or still_fits(result)

  var low = 0, high = too_much
  while high - low > 1 {
    middle = (low + high) / 2
    if still_fits(middle) { low = middle } else { high = middle }
  }

  low
}

// Whether these events can be a line of this width, with their names and numbers.
pub fn fits(font: Font, line: [Event], room: Int) -> Bool {
  bare_width(font, line) <= room
    and (unstretched_width(font, line) <= room or fullest_spread(font, line, room).width <= room)
}

pub type Fit =
  | fits
  | overflows_after(Size)  // The events after this many pushed the line past its room.
  | cannot_close           // Only ending here takes too much, so a longer line may still fit.

// Judges a line whose events would fit in `room` without their names and numbers.
pub fn judge(font: Font, line: [Event], room: Int) -> Fit {
  proved require bare_width_up_to(font, line, line.size) <= room
  claim if result == :fits { fits(font, line, room) }
  claim if result is :overflows_after(count) { count <= line.size }

  if is_bare(line) { return :fits }
  open = OpenLine(font, line, 0)
  if open.width() > room { return :overflows_after(open.count_within(room)) }
  if close(open).width <= room or fullest_spread(font, line, room).width <= room { return :fits }
  :cannot_close
}

pub data LineSize { length: Int, width: Int }

// The narrowest unstretched line that begins with these events, to try when no usual one fits.
pub fn fallback_line(font: Font, events: [Event]) -> LineSize {
  require events.size > 0
  claim 1 <= result.length <= events.size
  claim unstretched_width(font, events[..result.length]) == result.width
  claim result.width <= unstretched_width(font, events[..1])
  claim bare_width_up_to(font, events[..result.length], result.length) <= result.width

  var best = LineSize { length: 1, width: unstretched_width(font, events[..1]) }
  for length in 2..events.size + 1 {
    invariant 1 <= best.length <= events.size
    invariant unstretched_width(font, events[..best.length]) == best.width
    invariant bare_width_up_to(font, events[..best.length], best.length) <= best.width
    invariant best.width <= unstretched_width(font, events[..1])

    if not ends_under_later_name(events[..length - 1]) { break }
    open = OpenLine(font, events[..length], 0)
    if open.width() >= best.width { break }
    width = close(open).width
    if width < best.width { best = LineSize { length, width } }
  }

  best
}
