// Places every part of one line of music.
import ./beam { Beam, Segment, Stem }
import ./canvas { Canvas, Rect }
import ./drawing { Drawing, are_in_order, has_stem, pair_up, signs, signs_for }
import ./fitting
import ./font { Font, Symbol }
import ./glyphs { Glyph }
import ./heading { Heading }
import ./label
import ./measuring
import ./music
import ./notation { BarLine, Event }
import ./numeral { Numeral }
import ./spacing { Layout, Slot }
import ./staff { Direction, Staff, line_count, top_position, toward_middle }
import ./tie

type Engraver {
  font: read Font,
  staff: Staff,
  line: [Event],
  slots: List<Slot>,
  directions: List<Direction>,
  drawing: Drawing,
}
  claim @staff == @font.staff and @slots.size == @line.size
  claim every index, slot in @slots { spacing.has_room(@font, @line, index, slot) }
  claim every index in 1..@slots.size { @slots[index].start == @slots[index - 1].end }
  claim every each in @drawing.ties { each.is_legible(@staff) }
  claim every segment in @drawing.beams { segment.leaves_no_sliver(@staff) }
  claim 0 <= @drawing.heading_size <= @drawing.symbols.size

// The staff runs from `left` up to `right`, and the events are spread over what the heading leaves.
// `arriving_tie` is the bend of a tie that began on the line before.
pub fn engrave(
  font: Font,
  heading: Heading,
  line: [Event],
  arriving_tie: Direction?,
  left: Int,
  right: Int,
) -> Drawing {
  proved require fitting.fits(font, line, right - heading.end)
  proved require line.size > 0 and (arriving_tie is none or line[0].ends_tie)
  claim signs(result.marks()) == line.flat_map(event => signs_for(font.staff, event))
  claim are_in_order(font, result.marks(), heading.end, right)
  claim result.stems_meet_heads(font)
  claim every each in result.ties { each.is_legible(font.staff) }
  claim every segment in result.beams { segment.leaves_no_sliver(font.staff) }
  claim result.labels.map(each => each.name) == spacing.names_in(line)
  claim label.are_apart(font.staff, result.labels, heading.end, right)
  claim result.numerals.map(each => each.bar) == spacing.numbers_in(line)
  claim numeral.are_apart(font.staff, result.numerals, heading.end, right)
  claim result.leaving_tie is none or line[line.size - 1].starts_tie

  layout = spacing.justify(font, line, heading.end, right)
  var engraver = Engraver {
    font,
    staff: font.staff,
    line,
    slots: layout.slots,
    directions: stem_directions(line),
    drawing: Drawing { symbols: heading.symbols, heading_size: proof_only(heading.symbols.size) },
  }

  engraver.drawing.staff_lines =
    List.filled_by(line_count, number => level_line(font.staff, number, left, right))
  if arriving_tie is some(direction) { engraver.add_arriving_tie(direction) }
  for index, event in line {
    invariant signs(engraver.drawing.marks())
      == line[..index].flat_map(done => signs_for(font.staff, done))
    invariant are_in_order(
      font,
      engraver.drawing.marks(),
      heading.end,
      if index == 0 { heading.end } else { engraver.slots[index - 1].end },
    )
    invariant engraver.drawing.marks().filter(mark => has_stem(mark.glyph))
      == stemmed_heads(font, line, engraver.slots, index)
    invariant engraver.drawing.leaving_tie is none or line[line.size - 1].starts_tie
    invariant heading.end <= if index == 0 { heading.end } else { engraver.slots[index - 1].end }

    if event.position is some(position) {
      engraver.add_note(index, position)
      if event.starts_tie { engraver.add_tie(index, position) }
    } else {
      engraver.add_rest(index)
    }

    if event.bar_line is some(kind) { engraver.add_bar_line(kind, engraver.slots[index].end) }
  }

  engraver.add_stems()
  (numerals, baseline) = raise_over_music(font, engraver.drawing, layout, right)
  Drawing { ..engraver.drawing, labels: layout.labels, numerals, baseline }
}

// Returns the numbers over the music, and the names' baseline over both. They go by the music's ink
// and not its boxes, so that they can come low over a slanted beam.
fn raise_over_music(font: Font, bare: Drawing, layout: Layout, right: Int) -> (List<Numeral>, Int) {
  if layout.labels.is_empty() and layout.numerals.is_empty() { return ([], 0) }
  var strip = Canvas(bare.strip(font, right + font.staff.space))
  bare.paint(font, edit strip)
  numerals = layout.numerals.map(each => each.raised_over(font.staff, strip))
  baseline = label.baseline(font.staff, layout.labels, strip, numerals)
  (numerals, baseline)
}

// Calls `visit` with the start and end of each run of beamed notes, and of each other event.
fn each_group(line: [Event], visit: fn(Int, Int)) {
  var start = 0
  for index, event in line {
    if event.is_beamed_to_next and index + 1 < line.size { continue }
    visit(start, index + 1)
    start = index + 1
  }
}

// In each group, the note that's farthest from the middle line decides for all. A whole note has a
// direction too, for the sake of its tie.
fn stem_directions(line: [Event]) -> List<Direction> {
  var directions = List<Direction>()
  each_group(line, (start, end) => {
    var lowest = 0, highest = 0
    for event in line[start..end] {
      position = event.position else continue
      (lowest, highest) = (min(lowest, position), max(highest, position))
    }

    directions.grow_to(end, toward_middle(lowest + highest))
  })

  directions
}

// The notehead of the event at `index`, if it has one that takes a stem.
spec fn stemmed_head(font: Font, line: [Event], slots: [Slot], index: Int) -> [Symbol] {
  if not (0 <= index < line.size and index < slots.size) { return [] }
  position = line[index].position else return []
  value = line[index].length.value
  if value == :whole { [] } else { [font.symbol(glyphs.head(value), slots[index].x, position)] }
}

spec fn stemmed_heads(font: Font, line: [Event], slots: [Slot], count: Int) -> [Symbol] {
  if count <= 0 { return [] }
  stemmed_heads(font, line, slots, count - 1) + stemmed_head(font, line, slots, count - 1)
}

spec fn Engraver.has_stems_up_to(self, count: Int) -> Bool {
  pair_up(@font, @drawing.stems, stemmed_heads(@font, @line, @slots, count))
}

// Whether the marks have just gained those of one event, in order and inside its slot.
spec fn Engraver.has_added(self, before: [Symbol], index: Int) -> Bool {
  if not (0 <= index < @line.size and before.is_prefix_of(@drawing.marks())) { return false }
  added = @drawing.marks()[before.size..]
  signs(added) == signs_for(@staff, @line[index])
    and are_in_order(@font, added, @slots[index].start, @slots[index].end)
    and added.filter(mark => has_stem(mark.glyph)) == stemmed_head(@font, @line, @slots, index)
}

fn Engraver.add_symbol(edit self, symbol: Symbol) {
  claim @drawing.marks()
    == (old @drawing).marks() + if drawing.is_flag(symbol.glyph) { [] } else { [symbol] }

  @drawing.symbols.push(symbol)
}

// A staff line or a ledger line. Ledger lines carry on the numbers of the staff's lines.
fn level_line(staff: Staff, number: Int, left: Int, right: Int) -> Rect {
  top = staff.line_top(number)
  Rect { left, top, right, bottom: top + staff.thickness() }
}

fn Engraver.add_bar_line(edit self, kind: BarLine, end: Int) {
  left = end - measuring.bar_line_width(@staff, kind)
  thin = Rect { left, top: 0, right: left + @staff.thickness(), bottom: @staff.height() }
  @drawing.bar_lines.push(thin)
  if kind == :final {
    @drawing.bar_lines.push(Rect { ..thin, left: (thin.right + end) / 2, right: end })
  }
}

fn Engraver.add_rest(edit self, index: Int) {
  proved require 0 <= index < @line.size and @line[index].position is none
  claim @has_added((old @drawing).marks(), index)

  value = @line[index].length.value
  @add_symbol(
    @font.symbol(glyphs.rest(value), @slots[index].x, if value == :whole { 2 } else { 0 })
  )
  @add_dots(index, 0)
}

fn Engraver.add_note(edit self, index: Int, position: Int) {
  proved require 0 <= index < @line.size and @line[index].position == position
  claim @has_added((old @drawing).marks(), index)

  (x, head) = (@slots[index].x, glyphs.head(@line[index].length.value))
  if @accidental(index) is some(symbol) { @add_symbol(symbol) }
  @add_symbol(@font.symbol(head, x, position))
  @add_dots(index, position)
  @add_ledger_lines(x, @font.width(head), position)
}

fn Engraver.add_ledger_lines(edit self, x: Int, head_width: Int, position: Int) {
  overhang = @staff.ledger_overhang(position)
  for distance in top_position + 2..=position.abs() by 2 {
    number = (top_position - position.sign() * distance) / 2
    @drawing.ledger_lines.push(level_line(@staff, number, x - overhang, x + head_width + overhang))
  }
}

fn Engraver.accidental(self, index: Int) -> Symbol? {
  event = @line[index]
  position = try event.position
  room = @staff.ledger_overhang(position) + measuring.accidental_room(@font, event)
  @font.symbol(glyphs.accidental(try event.accidental), @slots[index].x - room, position)
}

// The dots of a note on a line go in the space above it. They're numbered from 1.
fn Engraver.dot(self, index: Int, position: Int, number: Int) -> Symbol {
  start = @slots[index].x + measuring.undotted_width(@font, @line, index)
  x = start + number * measuring.dot_pitch(@font) - @font.width(:dot)
  @font.symbol(:dot, x, if position % 2 == 0 { position + 1 } else { position })
}

fn Engraver.add_dots(edit self, index: Int, position: Int) {
  claim @drawing.marks()
    == (old @drawing).marks() + match @line[index].length.dots {
      0 => []
      1 => [@dot(index, position, 1)]
      else => [@dot(index, position, 1), @dot(index, position, 2)]
    }

  for number in 1..=@line[index].length.dots { @add_symbol(@dot(index, position, number)) }
}

fn Engraver.head_bounds(self, index: Int, position: Int) -> Rect {
  @font.bounds(@font.symbol(glyphs.head(@line[index].length.value), @slots[index].x, position))
}

// A tie bends away from its first note's stem. From a line's last note, this is its first half.
fn Engraver.add_tie(edit self, index: Int, position: Int) {
  proved require 0 <= index < @line.size and @line[index].position == position
  proved require @line[index].starts_tie
  claim index + 1 == @line.size or @drawing.leaving_tie == old @drawing.leaving_tie

  (event, slot) = (@line[index], @slots[index])
  direction = @directions[index].opposite()
  head = @head_bounds(index, position)
  has_dots_in_way = event.length.dots > 0 and position % 2 == 0 and direction == :up
  dots = @font.bounds(@dot(index, position, event.length.dots))
  first = if has_dots_in_way { @wall(dots.right, head) } else { head }
  is_split = index + 1 == @line.size
  second = if is_split {
    @wall(slot.end - measuring.bar_line_width(@staff, event.bar_line), head)
  } else {
    @obstacle_at_end(index + 1, position, direction)
  }

  @drawing.ties.push(tie.fit(@staff, position, direction, first, second))
  if is_split { @drawing.leaving_tie = direction }
}

// The second half of a split tie, which leads to the line's first note.
fn Engraver.add_arriving_tie(edit self, direction: Direction) {
  proved require @line.size > 0 and @line[0].ends_tie

  position = @line[0].position else panic("a tie never leads to a rest")
  first = @wall(@slots[0].start, @head_bounds(0, position))
  second = @obstacle_at_end(0, position, direction)
  @drawing.ties.push(tie.fit(@staff, position, direction, first, second))
}

// A tie may end over its second notehead, but stops short of it if the stem is on the tie's side.
fn Engraver.obstacle_at_end(self, index: Int, position: Int, direction: Direction) -> Rect {
  head = @head_bounds(index, position)
  if @directions[index] == direction { @wall(head.left, head) } else { head }
}

// An obstacle at column `x` that's too tall for a tie from this notehead to pass over.
fn Engraver.wall(self, x: Int, head: Rect) -> Rect {
  Rect { left: x, top: head.top - @staff.height(), right: x, bottom: head.bottom + @staff.height() }
}

fn Engraver.add_stems(edit self) {
  claim @drawing.marks() == (old @drawing).marks()
  claim if (old @drawing).stems.is_empty() { @has_stems_up_to(@line.size) }

  spec var done = 0
  each_group(@line, (start, end) => {
    invariant if (old @drawing).stems.is_empty() { @has_stems_up_to(done) }

    if end - start == 1 { @add_lone_stem(start) } else { @add_beam(start, end) }
    spec done = end
  })
}

// A stem shares its notehead's last columns if it points up, and its first if it points down.
fn Engraver.stem_column(self, index: Int, direction: Direction) -> Int {
  (x, head) = (@slots[index].x, glyphs.head(@line[index].length.value))
  if direction == :up { x + @font.width(head) - @staff.thickness() } else { x }
}

// Runs from where the leaning notehead is widest to `tip`, which is an edge between rows.
fn Engraver.add_stem(edit self, left: Int, position: Int, direction: Direction, tip: Int) {
  foot = @staff.edge_past(position, direction, @staff.space / 8)
  right = left + @staff.thickness()
  @drawing.stems.push(Rect { left, top: min(foot, tip), right, bottom: max(foot, tip) })
}

// On a small staff, a stem may need a little more for its nearest flag to clear the notehead.
fn Engraver.usual_stem_length(self, flags: Int) -> Int {
  plain = @staff.percent(350)
  if flags == 0 { return plain }
  flag = @font.bounds(Symbol { glyph: :flag_down, x: 0, y_in_halves: 0 })

  // One more row is for rounding, and one is white.
  max(plain, @staff.head_height() / 2 + flag.height() + 2) + (flags - 1) * @staff.space
}

fn Engraver.add_lone_stem(edit self, index: Int) {
  claim @drawing.marks() == (old @drawing).marks()
  claim if (old self).has_stems_up_to(index) { @has_stems_up_to(index + 1) }

  position = @line[index].position else return
  if @line[index].length.value == :whole { return }
  direction = @directions[index]
  flags = @line[index].length.value.flags
  length_to_middle = (position.abs() * @staff.space + @staff.thickness()).ceil_div(2)
  tip = @staff.edge_past(position, direction, max(@usual_stem_length(flags), length_to_middle))
  x = @stem_column(index, direction)
  @add_stem(x, position, direction, tip)

  for number in 0..flags {
    y = tip - direction.sign * number * @staff.space
    glyph = flag_glyph(direction, number == flags - 1)
    @add_symbol(Symbol { glyph, x, y_in_halves: 2 * y })
  }
}

table flag_glyph(direction: Direction, is_nearest_head: Bool) -> Glyph {
  :up   | true  => :flag_up
  :up   | false => :short_flag_up
  :down | true  => :flag_down
  :down | false => :short_flag_down
}

// Joins the notes from `start` up to `end`.
fn Engraver.add_beam(edit self, start: Int, end: Int) {
  claim if (old self).has_stems_up_to(start) { @has_stems_up_to(end) }

  // The first bar that's added holds the end of every stem that's added.
  spec first_bar = (old @drawing).beams.size
  claim first_bar < @drawing.beams.size
  claim every index in (old @drawing).stems.size..@drawing.stems.size {
    @drawing.beams[first_bar].holds_end_of(@staff, @drawing.stems[index])
  }

  group = @line[start..end]
  direction = @directions[start]
  var stems = List<Stem>(), obstacles = List<Rect>(), bars = 1
  for offset, event in group {
    invariant stems.size == offset
    invariant every at, stem in stems {
      group[at].position == stem.position
        and group[at].length.value != :whole
        and stem.x == @stem_column(start + at, direction)
    }

    position = event.position else panic("a rest is never beamed")
    if event.length.value.flags == 0 { panic("a long note is never beamed") }
    stems.push(Stem { x: @stem_column(start + offset, direction), position })
    bars = max(bars, event.length.value.flags)
    if offset > 0 and @accidental(start + offset) is some(symbol) {
      obstacles.push(@font.bounds(symbol))
    }
  }

  fitted = beam.fit(@staff, stems, direction, bars, obstacles)
  outermost = Segment {
    beam: fitted,
    bar: fitted.bar_for_flag(0),
    left: fitted.left,
    right: fitted.right,
  }

  for offset, stem in stems {
    invariant if (old self).has_stems_up_to(start) { @has_stems_up_to(start + offset) }
    invariant every index in (old @drawing).stems.size..@drawing.stems.size {
      outermost.holds_end_of(@staff, @drawing.stems[index])
    }

    @add_stem(stem.x, stem.position, direction, fitted.stem_tip(@staff, stem.x))
  }

  @drawing.beams.push(outermost)
  for flag in 1..bars { @add_segments(fitted, flag, group, stems) }
}

// Draws one bar over each run of notes that have that flag. A run of one note gets a stub.
fn Engraver.add_segments(edit self, fitted: Beam, flag: Int, group: [Event], stems: [Stem]) {
  proved require 0 <= flag < fitted.bars and fitted.leaves_no_sliver(@staff)
  claim (old @drawing).beams.is_prefix_of(@drawing.beams)

  var end = 0
  for run in group.chunks_by(event => event.length.value.flags > flag) {
    start = end
    end += run.size
    if run[0].length.value.flags <= flag { continue }

    var left = stems[start].x, right = stems[end - 1].x + @staff.thickness()
    if run.size == 1 {
      if stubs_point_right(group, start) { right += @staff.space } else { left -= @staff.space }
    }

    @drawing.beams.push(Segment { beam: fitted, bar: fitted.bar_for_flag(flag), left, right })
  }
}

// A note's stubs point to the side that has more bars, or else at the note that completes the next
// longer value.
fn stubs_point_right(group: [Event], index: Int) -> Bool {
  before = group.get(index - 1)?.length.value.flags else 0
  after = group.get(index + 1)?.length.value.flags else 0
  if before != after { return after > before }
  group[index].onset % (2 * music.whole_note_ticks / group[index].length.value.denominator) == 0
}
