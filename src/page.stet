// Wraps a melody to the screen's width, and paints it one line at a time.
import ./breaking
import ./canvas { Canvas }
import ./drawing { Drawing, are_in_order, signs, signs_for }
import ./engrave
import ./fitting
import ./font { Font }
import ./heading { Heading }
import ./label
import ./music { Melody }
import ./notation { Event, NumberEvery }
import ./numeral
import ./png
import ./spacing
import ./staff { Staff }

pub type Width = Int where 1 <= it <= 16384

pub type LayoutError = too_narrow(needed: Int) | too_tall

pub LayoutError is Shown {
  fn text(self) -> Text {
    match self {
      :too_narrow(needed) => "at this staff height, the melody needs a width of {needed} or more"
      :too_tall => "the page would be taller than a PNG can be"
    }
  }
}

pub data Page { font: Font, width: Width, height: png.Side, lines: List<Drawing> }

// Whether the lines, read in order, have the signs, names and numbers for these events and no
// others.
spec fn shows(staff: Staff, lines: [Drawing], events: [Event]) -> Bool {
  lines.flat_map(line => signs(line.marks())) == events.flat_map(event => signs_for(staff, event))
    and lines.flat_map(line => line.labels.map(each => each.name)) == spacing.names_in(events)
    and lines.flat_map(line => line.numerals.map(each => each.bar)) == spacing.numbers_in(events)
}

// Whether the line's marks, names and numbers are in order inside the margins, and its stems, beams
// and ties are sound.
spec fn is_legible(font: Font, line: Drawing, width: Int) -> Bool {
  are_in_order(font, line.marks(), font.staff.space, width - font.staff.space)
    and label.are_apart(font.staff, line.labels, font.staff.space, width - font.staff.space)
    and numeral.are_apart(font.staff, line.numerals, font.staff.space, width - font.staff.space)
    and line.stems_meet_heads(font)
    and every segment in line.beams { segment.leaves_no_sliver(font.staff) }
    and every tie in line.ties { tie.is_legible(font.staff) }
}

pub fn Page.new(
  melody: Melody,
  staff: Staff,
  width: Width,
  number_every: NumberEvery? = none,
) -> Page {
  claim if succeeds { result.font.staff == staff and result.width == width }
  claim if succeeds and notation.notate(melody, number_every) returns events {
    notation.spells(events, melody)
      and notation.is_numbered(events, number_every)
      and shows(staff, result.lines, events)
  }

  claim if succeeds {
    every line in result.lines { is_legible(result.font, line, width) }
  }

  font = Font(
    staff,
    has_letters: melody.notes.any(note => not note.chords.is_empty()),
    has_digits: number_every is not none,
  )
  lines = wrap(font, melody, width, number_every)
  rows = lines.sum(line => line.strip(font, width).height())
  Page { font, width, height: png.Side.of(rows) else fail LayoutError.too_tall, lines }
}

fn wrap(font: Font, melody: Melody, width: Width, number_every: NumberEvery?) -> List<Drawing> {
  claim if succeeds and notation.notate(melody, number_every) returns events {
    shows(font.staff, result, events)
  }

  claim if succeeds {
    every line in result { is_legible(font, line, width) }
  }

  margin = font.staff.space
  events = notation.notate(melody, number_every)
  first_heading = Heading(font, melody.signature, margin, true)
  later_heading = Heading(font, melody.signature, margin, false)

  var lines = List<Drawing>(), done = 0
  while done < events.size {
    invariant 0 <= done <= events.size and shows(font.staff, lines, events[..done])
    invariant if lines.last()?.leaving_tie is not none { done > 0 and events[done - 1].starts_tie }
    decreases events.size - done

    heading = if done == 0 { first_heading } else { later_heading }
    room = width - margin - heading.end
    length = breaking.line_length(font, events[done..], room)
    if length == 0 {
      fail LayoutError.too_narrow(
        breaking.width_to_ask_for(
          font,
          events,
          first_heading.end + margin,
          later_heading.end + margin,
        )
      )
    }

    line = events[done..done + length]
    prove events[..done + line.size] == events[..done] + line
    done += line.size

    used = if done == events.size { min(room, fitting.last_line_width(font, line)) } else { room }
    arriving_tie = lines.last()?.leaving_tie
    lines.push(engrave.engrave(font, heading, line, arriving_tie, margin, heading.end + used))
  }

  lines
}

pub fn Page.paint(self, line: Drawing) -> Canvas {
  var strip = Canvas(line.strip(@font, @width))
  line.paint(@font, edit strip)
  strip
}

pub fn Page.write_png<E>(self, write: fn([u8]) fails E) {
  write(png.header(@width, @height))
  var encoder = png.Encoder(@width)
  for line in @lines { write(encoder.encode(@paint(line).pixels)) }
  write(encoder.finish())
}
