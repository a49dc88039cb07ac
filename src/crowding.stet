// Makes room for chord names and bar numbers by widening the gaps under them.
part of spacing

// A line with room for its names and numbers, in columns from its first event's start. A name that
// starts with its note may reach past the last event of a split bar, so `width` can be more than
// the extents add up to.
data Spread {
  extents: List<Extent>,
  names: Names,
  width: Int,
  // Unless the line is bare, its width up to each event, whose names are let overhang. No line that
  // goes at least that far is narrower.
  widths_so_far: List<Int>,
}

// Whether the line has no names and no numbers.
fn is_bare(line: [Event]) -> Bool {
  line.all(event => event.chords.is_empty() and event.bar_number is none)
}

// Whether a name starts partway through the event.
fn has_later_name(event: Event) -> Bool { event.chords.any(chord => chord.delay > 0) }

// Shares `stretch` among all of the gaps, and then widens those that are still too narrow.
fn spread(font: Font, line: [Event], stretch: Int) -> Spread {
  require stretch >= 0
  claim are_widened(font, line, result.extents)
  claim total_width(result.extents) <= result.width
  claim bare_width_up_to(font, line, line.size) <= result.width
  claim if stretch == 0 and is_bare(line) {
    result.width == bare_width_up_to(font, line, line.size)
  }

  var extents = List.filled_by(line.size, index => extent(font, line, index))
  if stretch > 0 { widen(edit extents, stretch) }
  var names = Names(font.staff, line)
  if is_bare(line) {
    width = extents.sum(each => each.total())
    return Spread { extents, names, width, widths_so_far: [] }
  }

  var ends = List<Int>(), widths_so_far = List<Int>()
  while ends.size < line.size {
    invariant are_widened(font, line, extents)

    (index, start) = (ends.size, ends.last() else 0)
    end = start + extents[index].total()
    span = Span(line, index, extents[index], start)
    names.place(span)
    var lacking = names.shortfall(line[index], span)
      else numbering.shortfall(font.staff, line, ends, start, end)
    if lacking is none {
      if widths_so_far.size == index { widths_so_far.push(max(end, names.reach())) }

      // The last event's room runs to the end of the staff, so a name that's placed in proportion
      // to that room can't overhang it.
      if index + 1 == line.size and has_later_name(line[index]) and names.reach() > end {
        lacking = Shortfall { first: index, end: index + 1, pixels: names.reach() - end }
      }
    }

    if lacking is some(shortfall) {
      // Widening moves any name that starts partway through a gap, so those events are done again.
      widen(edit extents[shortfall.first..shortfall.end], shortfall.pixels)
      ends.truncate(shortfall.first)
      names.unplace_from(shortfall.first)
    } else {
      ends.push(end)
    }
  }

  width = max(extents.sum(each => each.total()), names.reach())
  Spread { extents, names, width, widths_so_far }
}

// The spread that's stretched the most, and still fits in `room` with its names and numbers, if one
// is found.
fn fullest_spread(font: Font, line: [Event], room: Int) -> Spread {
  proved require bare_width_up_to(font, line, line.size) <= room
  claim are_widened(font, line, result.extents)
  claim total_width(result.extents) <= result.width
  claim if unstretched_width(font, line) returns width { width > room or result.width <= room }

  // Stretch can bring the last event's names into proportion, so a search that heeded that from the
  // start could miss the fullest spread.
  tried = stretch_to(font, line, room, each => each.widths_so_far.last() else each.width)
  if tried.width <= room { tried } else { stretch_to(font, line, room, each => each.width) }
}

// Searches for the most stretch that keeps `measure` within `room`, or else gives none.
fn stretch_to(font: Font, line: [Event], room: Int, measure: fn(Spread) -> Int) -> Spread {
  spare = room - bare_width(font, line)
  full = spread(font, line, spare)
  if measure(full) <= room { return full }

  var best = spread(font, line, 0), fitting = 0, too_much = spare
  while too_much - fitting > 1 {
    stretch = (fitting + too_much) / 2
    tried = spread(font, line, stretch)
    if measure(tried) <= room { (best, fitting) = (tried, stretch) } else { too_much = stretch }
  }

  best
}
