// Places every part of one line of music.
import ./beam { Beam, Segment, Stem }
import ./canvas { Rect }
import ./drawing { Drawing }
import ./font { Font, Symbol }
import ./glyphs { Glyph }
import ./heading { Heading }
import ./music
import ./notation { BarLine, Event }
import ./spacing { Slot }
import ./staff { Direction, Staff, line_count, top_position, toward_middle }

type Engraver { font: read Font, staff: Staff, line: [Event], slots: List<Slot>, drawing: Drawing }

// The staff runs from `left` up to `right`, and the events are spread over what the heading leaves.
pub fn engrave(font: Font, heading: Heading, line: [Event], left: Int, right: Int) -> Drawing {
  var engraver = Engraver {
    font,
    staff: font.staff,
    line,
    slots: spacing.justify(font, line, heading.end, right),
    drawing: Drawing { symbols: heading.symbols },
  }

  for staff_line in 0..line_count { engraver.add_line(staff_line, left, right) }
  var group_start = 0
  for index, event in line {
    if event.position is some(position) {
      engraver.add_note(index, position)
    } else {
      engraver.add_rest(index)
    }

    if not event.is_beamed_to_next or index + 1 == line.size {
      if index == group_start {
        engraver.add_lone_stem(index)
      } else {
        engraver.add_beam(group_start, index + 1)
      }

      group_start = index + 1
    }

    if event.bar_line is some(kind) { engraver.add_bar_line(kind, engraver.slots[index].end) }
  }

  engraver.drawing
}

fn Engraver.add_symbol(edit self, glyph: Glyph, x: Int, position: Int) {
  @drawing.symbols.push(@font.symbol(glyph, x, position))
}

// Ledger lines carry on the numbers of the staff's lines.
fn Engraver.add_line(edit self, number: Int, left: Int, right: Int) {
  top = @staff.line_top(number)
  @drawing.lines.push(Rect { left, top, right, bottom: top + @staff.thickness() })
}

fn Engraver.add_bar_line(edit self, kind: BarLine, end: Int) {
  left = end - spacing.bar_line_width(@staff, kind)
  thin = Rect { left, top: 0, right: left + @staff.thickness(), bottom: @staff.height() }
  @drawing.lines.push(thin)
  if kind == :final {
    @drawing.lines.push(Rect { ..thin, left: (thin.right + end) / 2, right: end })
  }
}

fn Engraver.add_rest(edit self, index: Int) {
  value = @line[index].length.value
  @add_symbol(glyphs.rest(value), @slots[index].x, if value == :whole { 2 } else { 0 })
  @add_dots(index, 1)
}

fn Engraver.add_note(edit self, index: Int, position: Int) {
  (event, x) = (@line[index], @slots[index].x)
  head = glyphs.head(event.length.value)
  @add_symbol(head, x, position)
  @add_dots(index, if position % 2 == 0 { position + 1 } else { position })

  overhang = @staff.ledger_overhang(position)
  for distance in top_position + 2..=position.abs() by 2 {
    number = (top_position - position.sign() * distance) / 2
    @add_line(number, x - overhang, x + @font.width(head) + overhang)
  }

  if @accidental(index) is some(symbol) { @drawing.symbols.push(symbol) }
}

fn Engraver.accidental(self, index: Int) -> Symbol? {
  event = @line[index]
  position = try event.position
  room = @staff.ledger_overhang(position) + spacing.accidental_room(@font, event)
  @font.symbol(glyphs.accidental(try event.accidental), @slots[index].x - room, position)
}

fn Engraver.add_dots(edit self, index: Int, position: Int) {
  start = @slots[index].x + spacing.undotted_width(@font, @line, index) - @font.width(:dot)
  for dot in 1..=@line[index].length.dots {
    @add_symbol(:dot, start + dot * spacing.dot_pitch(@font), position)
  }
}

// A stem shares its notehead's last columns if it points up, and its first if it points down.
fn Engraver.stem_column(self, index: Int, direction: Direction) -> Int {
  x = @slots[index].x
  if direction == :up { x + @font.width(:black_head) - @staff.thickness() } else { x }
}

// Runs from where the leaning notehead is widest to `tip`, which is an edge between rows.
fn Engraver.add_stem(edit self, left: Int, position: Int, direction: Direction, tip: Int) {
  foot = @staff.edge_past(position, direction, @staff.space / 8)
  right = left + @staff.thickness()
  @drawing.stems.push(Rect { left, top: min(foot, tip), right, bottom: max(foot, tip) })
}

fn Engraver.add_lone_stem(edit self, index: Int) {
  position = @line[index].position else return
  if @line[index].length.value == :whole { return }
  direction = toward_middle(position)
  flags = @line[index].length.value.flags
  flag_pitch = max(4, @staff.percent(80))
  usual_length = @staff.percent(350) + max(flags - 1, 0) * flag_pitch
  length_to_middle = (position.abs() * @staff.space + @staff.thickness()).ceil_div(2)
  tip = @staff.edge_past(position, direction, max(usual_length, length_to_middle))
  x = @stem_column(index, direction)
  @add_stem(x, position, direction, tip)

  for number in 0..flags {
    y = tip - direction.sign * number * flag_pitch
    glyph = flag_glyph(direction, number == flags - 1)
    @drawing.symbols.push(Symbol { glyph, x, y_in_halves: 2 * y })
  }
}

table flag_glyph(direction: Direction, is_nearest_head: Bool) -> Glyph {
  :up   | true  => :flag_up
  :up   | false => :short_flag_up
  :down | true  => :flag_down
  :down | false => :short_flag_down
}

// Joins the notes from `start` up to `end`. The one that's farthest from the middle line decides
// which way all their stems point.
fn Engraver.add_beam(edit self, start: Int, end: Int) {
  group = @line[start..end]
  positions = group.map(event => event.position else panic("a rest is never beamed"))
  ascending = positions.sorted()
  direction = toward_middle(ascending[0] + ascending[group.size - 1])

  var stems = List<Stem>(), obstacles = List<Rect>(), bars = 1
  for offset, position in positions {
    stems.push(Stem { x: @stem_column(start + offset, direction), position })
    bars = max(bars, group[offset].length.value.flags)
    if offset > 0 and @accidental(start + offset) is some(symbol) {
      obstacles.push(@font.bounds(symbol))
    }
  }

  fitted = beam.fit(@staff, stems, direction, bars, obstacles)
  for stem in stems {
    @add_stem(stem.x, stem.position, direction, fitted.stem_tip(@staff, stem.x))
  }

  for flag in 0..bars { @add_segments(fitted, flag, group, stems) }
}

// Draws one bar over each run of notes that have that flag. A run of one note gets a stub.
fn Engraver.add_segments(edit self, fitted: Beam, flag: Int, group: [Event], stems: [Stem]) {
  var end = 0
  for run in group.chunks_by(event => event.length.value.flags > flag) {
    start = end
    end += run.size
    if run[0].length.value.flags <= flag { continue }

    var left = stems[start].x, right = stems[end - 1].x + @staff.thickness()
    if run.size == 1 {
      // A stub points into its group, or else at the note that completes the next longer value.
      is_leading = run[0].onset % (music.whole_note_ticks / (4 << flag)) == 0
      points_right = start == 0 or (end < group.size and is_leading)
      if points_right { right += @staff.space } else { left -= @staff.space }
    }

    @drawing.beams.push(Segment { beam: fitted, bar: fitted.bar_for_flag(flag), left, right })
  }
}
