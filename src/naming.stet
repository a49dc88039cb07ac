// Gives each chord name its column, and says where the notes under one are too close for it.
// Columns count from the start of the line's first event.
import ./canvas { Rect }
import ./font { Font }
import ./lettering
import ./measuring { Extent, Shortfall }
import ./notation { Event }
import ./staff { Staff }

// The columns from `onset` up to `end`, which stand for the `ticks` that an event lasts.
pub data Span { event: Int, onset: Int, end: Int, ticks: Int }

// The span of the event at `index`, if its extent begins in column `start`.
pub fn Span.new(line: [Event], index: Int, extent: Extent, start: Int) -> Span {
  onset = start + extent.lead
  end = onset + extent.body + extent.gap
  Span { event: index, onset, end, ticks: line[index].length.ticks() }
}

// How near a name may come to an end of the span, if it starts `ticks` from there. It may give up a
// quarter of its distance.
fn Span.least_distance(self, ticks: Int) -> Int {
  (3 * (@end - @onset) * ticks).ceil_div(4 * @ticks)
}

fn Span.earliest_column(self, delay: Int) -> Int { @onset + @least_distance(delay) }

fn Span.exact_column(self, delay: Int) -> Int { @onset + (@end - @onset) * delay / @ticks }

fn Span.latest_column(self, delay: Int) -> Int {
  if delay == 0 { @onset } else { @end - @least_distance(@ticks - delay) }
}

// A name that starts `delay` ticks into the event with this index. `bounds` is its ink.
data Name { event: Int, delay: Int, bounds: Rect }

fn Name.move_to(edit self, left: Int) { @bounds = @bounds.moved(left - @bounds.left, 0) }

// How many columns the name begins past the last one that its beat allows.
fn Name.lateness(self, span: Span) -> Int { @bounds.left - span.latest_column(@delay) }

// A line's names, in order. The first `placed` of them stand as far left as they may, with `space`
// columns or more between them, and the others have no column yet.
pub type Names { space: Int, all: List<Name>, placed: Int = 0 }

pub fn Names.new(staff: Staff, line: [Event]) -> Names {
  height = lettering.name_height(staff)
  var all = List<Name>()
  for index, event in line {
    for chord in event.chords {
      bounds = lettering.bounds(height, chord.name)
      all.push(Name { event: index, delay: chord.delay, bounds })
    }
  }

  Names { space: staff.space, all }
}

pub fn Names.is_empty(self) -> Bool { @all.is_empty() }

fn Names.last_placed(self) -> read Name? { @all[..@placed].last() }

// The width that the placed names take, with a white column after them.
pub fn Names.reach(self) -> Int { @last_placed().map(last => last.bounds.right + 1) else 0 }

// Places the names of the next event, which has this span.
pub fn Names.place(edit self, span: Span) {
  while @all.get(@placed)?.event == span.event {
    free = @last_placed().map(last => last.bounds.right + @space) else span.onset
    edit name = @all[@placed]
    name.move_to(max(free, span.earliest_column(name.delay)))
    @placed += 1
  }
}

// Takes back the places of the names from this event on.
pub fn Names.unplace_from(edit self, event: Int) {
  @placed = @all[..@placed].partition_point(name => name.event < event)
}

// What has to grow for the names so far, now that this event's have been placed.
pub fn Names.shortfall(self, event: Event, span: Span) -> Shortfall? {
  first = @placed - event.chords.size
  (earlier, own) = (@all[..first], @all[first..@placed])
  shortfall_after_earlier(earlier, own, span)
    else shortfall_between(own, span)
    else shortfall_at_bar_line(@all[..@placed], event, span)
}

// An earlier event's name may push this event's first name too late. If that starts with its note,
// it's no help to widen the note itself.
fn shortfall_after_earlier(earlier: [Name], own: [Name], span: Span) -> Shortfall? {
  name = try own.first()
  end = if name.delay == 0 { span.event } else { span.event + 1 }
  Shortfall.if_any((try earlier.last()).event, end, name.lateness(span))
}

// An event's names may push one another too late. Taking the worst saves a round for each.
fn shortfall_between(own: [Name], span: Span) -> Shortfall? {
  var worst = 0
  for name in own { worst = max(worst, name.lateness(span)) }

  Shortfall.if_any(span.event, span.event + 1, worst)
}

// A bar's last name needs a white column before the bar line.
fn shortfall_at_bar_line(names: [Name], event: Event, span: Span) -> Shortfall? {
  if event.bar_line is none { return none }
  last = try names.last()
  Shortfall.if_any(last.event, span.event + 1, last.bounds.right + 1 - span.end)
}

// Returns each name's ink in its final place, on a line that's `room` wide. The names have all been
// placed over these extents.
pub fn Names.settle(
  take self,
  font: Font,
  line: [Event],
  extents: [Extent],
  room: Int,
) -> List<Rect> {
  if @is_empty() { return [] }
  var spans = List<Span>(), used = 0
  for index, extent in extents {
    spans.push(Span(line, index, extent, used))
    used += extent.total()
  }

  // The last event takes any columns that are left over, so its names may have to start later.
  last = spans[spans.size - 1]
  @unplace_from(last.event)
  @place(Span { ..last, end: last.end + room - used })

  @move_toward_beats(font, line, spans, room)
  @all.map(name => name.bounds)
}

// Moves each name right to its best column, as far as the next name, its bar line and the end of
// the staff let it.
fn Names.move_toward_beats(edit self, font: Font, line: [Event], spans: [Span], room: Int) {
  var limit = room - 1, unmoved = @all.size
  for index, event in reverse line {
    if event.bar_line is not none { limit = min(limit, spans[index].end - 1) }
    for edit name in reverse @all[unmoved - event.chords.size..unmoved] {
      left = min(best_column(font, line, spans[index], name.delay), limit - name.bounds.width())
      if left > name.bounds.left { name.move_to(left) }
      limit = name.bounds.left - @space
    }

    unmoved -= event.chords.size
  }
}

// A name is best in exact proportion, but a later one that began over the notehead would seem to
// start with it.
fn best_column(font: Font, line: [Event], span: Span, delay: Int) -> Int {
  is_centered = line[span.event].is_silent_bar()
  note_width = if is_centered { 0 } else { measuring.undotted_width(font, line, span.event) }
  min(max(span.exact_column(delay), span.onset + note_width), span.latest_column(delay))
}
