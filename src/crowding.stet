// Makes room for chord names and bar numbers by widening the gaps under them, and gives each name
// its column.
part of spacing

// A name's ink, as far left as it may stand, and the column where it would best begin.
data Stand { event: Int, bounds: Rect, ideal: Int }

// The events from `first` up to `end` have to grow by at least this many pixels between them.
data Shortfall { first: Int, end: Int, pixels: Int }

// A line with room for its names and numbers, in columns from its first event's start. A name that
// starts with its note may reach past the last event of a split bar, so `width` can be more than
// the extents add up to.
data Spread {
  extents: List<Extent>,
  stands: List<Stand>,
  width: Int,
  // Unless the line is bare, its width up to each event, whose names are let overhang. No line that
  // goes at least that far is narrower.
  widths_so_far: List<Int>,
}

// Whether the line has no names and no numbers.
fn is_bare(line: [Event]) -> Bool {
  line.all(event => event.chords.is_empty() and event.bar_number is none)
}

// Whether a name starts partway through the event.
fn has_later_name(event: Event) -> Bool { event.chords.any(chord => chord.delay > 0) }

// Shares `stretch` among all of the gaps, and then widens those that are still too narrow.
fn spread(font: Font, line: [Event], stretch: Int) -> Spread {
  require stretch >= 0
  claim are_widened(font, line, result.extents)
  claim total_width(result.extents) <= result.width
  claim bare_width_up_to(font, line, line.size) <= result.width
  claim if stretch == 0 and is_bare(line) {
    result.width == bare_width_up_to(font, line, line.size)
  }

  var extents = List.filled_by(line.size, index => extent(font, line, index))
  if stretch > 0 { widen(edit extents, stretch) }
  if is_bare(line) {
    width = extents.sum(each => each.total())
    return Spread { extents, stands: [], width, widths_so_far: [] }
  }

  height = lettering.name_height(font.staff)
  inks = line.map(event => event.chords.map(chord => lettering.bounds(height, chord.name)))
  var ends = List<Int>(), stands = List<Stand>(), widths_so_far = List<Int>()
  while ends.size < line.size {
    invariant are_widened(font, line, extents)

    (index, start) = (ends.size, ends.last() else 0)
    end = start + extents[index].total()
    var lacking = stand_names(font, line, index, start, extents[index], inks[index], edit stands)
      else number_shortfall(font.staff, line, ends, start, end)
    if lacking is none {
      if widths_so_far.size == index { widths_so_far.push(max(end, reach(stands))) }

      // The last event's room runs to the end of the staff, so a name that's placed in proportion
      // to that room can't overhang it.
      if index + 1 == line.size and has_later_name(line[index]) and reach(stands) > end {
        lacking = Shortfall { first: index, end: index + 1, pixels: reach(stands) - end }
      }
    }

    if lacking is some(shortfall) {
      // Widening moves any name that starts partway through a gap, so those events are done again.
      widen(edit extents[shortfall.first..shortfall.end], shortfall.pixels)
      ends.truncate(shortfall.first)
      stands.truncate(stands.partition_point(stand => stand.event < shortfall.first))
    } else {
      ends.push(end)
    }
  }

  width = max(extents.sum(each => each.total()), reach(stands))
  Spread { extents, stands, width, widths_so_far }
}

// The width that the names take, with a white column after them.
fn reach(stands: [Stand]) -> Int { stands.last().map(last => last.bounds.right + 1) else 0 }

// How near a name may come to an end of a note's room, if it's `share` of the note's `ticks` from
// there. It may give up a quarter of its distance.
fn least_distance(span: Int, share: Int, ticks: Int) -> Int {
  (3 * span * share).ceil_div(4 * ticks)
}

// Adds the names of the event whose room begins at `start`, or says what's lacking for them.
fn stand_names(
  font: Font,
  line: [Event],
  index: Int,
  start: Int,
  extent: Extent,
  inks: [Rect],
  edit stands: List<Stand>,
) -> Shortfall? {
  // The columns from `onset` up to `end` stand for the time that the event lasts.
  (event, onset, span) = (line[index], start + extent.lead, extent.body + extent.gap)
  (end, ticks) = (onset + span, event.length.ticks())
  var own_lack = 0  // Taking the worst for all of this event's names saves a round for each.
  for at, chord in event.chords {
    least = onset + least_distance(span, chord.delay, ticks)
    most = if chord.delay == 0 {
      onset
    } else {
      end - least_distance(span, ticks - chord.delay, ticks)
    }

    var x = least
    if stands.last() is some(last) {
      x = max(least, last.bounds.right + font.staff.space)
      if x > most and last.event < index {
        moving = if chord.delay == 0 { index } else { index + 1 }
        return Shortfall { first: last.event, end: moving, pixels: x - most }
      }
    }

    own_lack = max(own_lack, x - most)

    // A later name that began over the notehead would seem to start with it.
    past_note = if is_silent_bar(event) { 0 } else { undotted_width(font, line, index) }
    ideal = min(most, onset + max(past_note, span * chord.delay / ticks))
    stands.push(Stand { event: index, bounds: inks[at].moved(x, 0), ideal })
  }

  if own_lack > 0 {
    return Shortfall { first: index, end: index + 1, pixels: own_lack }
  }

  if event.bar_line is not none and edit stands.last() is some(last) {
    pixels = last.bounds.right + 1 - end
    if pixels > 0 {
      return Shortfall { first: last.event, end: index + 1, pixels }
    }

    last.ideal = min(last.ideal, last.bounds.left - pixels)
  }

  none
}

// The spread that's stretched the most, and still fits in `room` with its names and numbers, if one
// is found.
fn fullest_spread(font: Font, line: [Event], room: Int) -> Spread {
  proved require bare_width_up_to(font, line, line.size) <= room
  claim are_widened(font, line, result.extents)
  claim total_width(result.extents) <= result.width
  claim if unstretched_width(font, line) returns width { width > room or result.width <= room }

  // Stretch can bring the last event's names into proportion, so a search that heeded that from the
  // start could miss the fullest spread.
  tried = stretch_to(font, line, room, each => each.widths_so_far.last() else each.width)
  if tried.width <= room { tried } else { stretch_to(font, line, room, each => each.width) }
}

// Searches for the most stretch that keeps `measure` within `room`, or else gives none.
fn stretch_to(font: Font, line: [Event], room: Int, measure: fn(Spread) -> Int) -> Spread {
  spare = room - bare_width(font, line)
  full = spread(font, line, spare)
  if measure(full) <= room { return full }

  var best = spread(font, line, 0), fitting = 0, too_much = spare
  while too_much - fitting > 1 {
    stretch = (fitting + too_much) / 2
    tried = spread(font, line, stretch)
    if measure(tried) <= room { (best, fitting) = (tried, stretch) } else { too_much = stretch }
  }

  best
}

// The last event's room takes any columns that are left over, so its names may have to start later.
fn Spread.stand_in_leftover(edit self, staff: Staff, line: [Event], room: Int) {
  event = line.last() else return
  last = @extents[line.size - 1]
  span = last.body + last.gap + room - @extents.sum(each => each.total())
  onset = room - last.bar_line - span
  var free = onset
  for at, chord in event.chords {
    edit stand = @stands[@stands.size - event.chords.size + at]
    least = max(free, onset + least_distance(span, chord.delay, event.length.ticks()))
    stand.bounds = stand.bounds.moved(max(0, least - stand.bounds.left), 0)
    free = stand.bounds.right + staff.space
  }
}

// Moves each name toward its ideal column, as far as the next one lets it.
fn settle(staff: Staff, edit stands: [Stand], room: Int) {
  var limit = room - 1
  for edit stand in reverse stands {
    shift = min(stand.ideal - stand.bounds.left, limit - stand.bounds.right)
    if shift > 0 { stand.bounds = stand.bounds.moved(shift, 0) }
    limit = stand.bounds.left - staff.space
  }
}

pub spec fn names_in(events: [Event]) -> [Text] {
  events.flat_map(event => event.chords.map(chord => chord.name))
}

// Whether a name that begins in column `x` reads as starting with its event, or else is at least
// three quarters as far through the event's room as its beat is.
fn is_over(staff: Staff, event: Event, slot: Slot, delay: Int, x: Int) -> Bool {
  onset = if is_silent_bar(event) { slot.start + staff.space } else { slot.x }
  if delay == 0 { return x == onset }
  end = slot.end - bar_line_width(staff, event.bar_line)
  x < end and 4 * event.length.ticks() * (x - onset) >= 3 * delay * (end - onset)
}

// The search for room isn't proved, so this checks each name's place against the slots.
fn checked_labels(
  staff: Staff,
  line: [Event],
  slots: [Slot],
  stands: [Stand],
  left: Int,
  right: Int,
) -> List<Label> {
  claim result.map(label => label.name) == names_in(line)
  claim are_apart(staff, result, left, right)

  var labels = List<Label>()
  for index, event in line {
    invariant labels.map(label => label.name) == names_in(line[..index])

    for chord in event.chords {
      bounds = stands[labels.size].bounds.moved(left, 0)
      free = labels.last().map(last => last.bounds.right + staff.space) else left
      if not is_over(staff, event, slots[index], chord.delay, bounds.left) {
        panic("a name is over the place where it starts")
      }

      if bounds.left < max(left, free) or bounds.right >= right { panic("a name has room") }
      labels.push(Label { name: chord.name, bounds })
    }

    if event.bar_line is not none and labels.last() is some(last) {
      bar_line = slots[index].end - bar_line_width(staff, event.bar_line)
      if last.bounds.right >= bar_line { panic("a name ends before its bar line") }
    }
  }

  labels
}
