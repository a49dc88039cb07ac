// Makes room for chord names and bar numbers by widening the gaps under them.
import ./font { Font }
import ./measuring { Extent, Shortfall, are_widened, total_width }
import ./naming { Names, Span }
import ./notation { Event }
import ./numbering

// A line with room for its names and numbers, except that a name may overhang its last event, as it
// could if more were to follow. Columns count from the start of its first event.
pub type OpenLine {
  pub readonly font: read Font,
  pub readonly events: [Event],
  pub readonly extents: List<Extent>,
  pub readonly names: Names,
  ends: List<Int> = [],  // Where each extent ends, for the events that have room so far.
  // The line's width when each event first had room. No line that goes that far is narrower.
  width_after: List<Int> = [],
}
  claim are_widened(@font, @events, @extents)
  claim @width_after.size <= @events.size

// Shares `stretch` among all of the gaps, and then widens those that are still too narrow.
pub fn OpenLine.new(font: Font, events: [Event], stretch: Int) -> OpenLine {
  require stretch >= 0
  claim identical(result.font, font) and identical(result.events, events)

  extents = measuring.stretched_extents(font, events, stretch)
  var line = OpenLine { font, events, extents, names: Names(font.staff, events) }
  line.make_room()
  line
}

pub fn OpenLine.width(self) -> Int {
  claim total_width(@extents) <= result

  max(@extents.sum(each => each.total()), @names.reach())
}

// How far the names reach past the last event.
pub fn OpenLine.overhang(self) -> Int { @width() - @extents.sum(each => each.total()) }

// How many of the events had room before the line grew wider than `room`.
pub fn OpenLine.count_within(self, room: Int) -> Int { @width_after.count(width => width <= room) }

pub fn OpenLine.widen_last(edit self, pixels: Int) {
  @make_up(Shortfall { first: @events.size - 1, end: @events.size, pixels })
  @make_room()
}

// Takes the events in turn, and goes back to widen some whenever a name or a number has no room.
fn OpenLine.make_room(edit self) {
  while @ends.size < @events.size {
    (index, start) = (@ends.size, @ends.last() else 0)
    end = start + @extents[index].total()
    shortfall =
      @place_names(index, start) else numbering.shortfall(@font.staff, @events, @ends, start, end)
    if shortfall is some(found) {
      @make_up(found)
    } else {
      @ends.push(end)
      if @width_after.size == index { @width_after.push(max(end, @names.reach())) }
    }
  }
}

// Places the names of the event whose extent begins at `start`, and says what has to grow for them.
inline fn OpenLine.place_names(edit self, index: Int, start: Int) -> Shortfall? {
  if @names.is_empty() { return none }
  span = Span(@events, index, @extents[index], start)
  @names.place(span)
  @names.shortfall(@events[index], span)
}

// Widening moves any name that starts partway through a gap, so those events are done again.
fn OpenLine.make_up(edit self, shortfall: Shortfall) {
  measuring.widen(edit @extents[shortfall.first..shortfall.end], shortfall.pixels)
  @ends.truncate(shortfall.first)
  @names.unplace_from(shortfall.first)
}
