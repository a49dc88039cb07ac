// The rules for chord names, judged by the pixels of made-up pages.
import random
import ./composer
import ./drawing { Drawing }
import ./fitting
import ./font { Font }
import ./heading { Heading }
import ./lettering
import ./looking { added_ink, ink_in, is_head_or_rest, layer, recognize, staff_end }
import ./notation { Event }
import ./page { Page }
import ./parse
import ./samples { made_up_page, width_asked_for }

// Reads each line's names from the finished strip, given only where the music's own ink is. White
// columns part the characters, and a space of them parts the names.
fn read_names(sheet: Page) -> List<List<Label>> {
  staff = sheet.font.staff
  height = lettering.name_height(staff)
  shapes =
    lettering.characters.bytes.map(character => lettering.draw(height, character).rasterize())
  sheet.lines.map(line => {
    (added, columns) = added_ink(sheet, line, Drawing { ..line, labels: [] })
    var names = List<Label>()
    for box in columns {
      // The line's first capital shows where the baseline is.
      character = lettering.characters[recognize(shapes, added, box, columns[0].bottom)]
      if edit names.last() is some(last) and box.left - last.bounds.right < staff.space {
        last.name.push_char(Char(character))
        last.bounds = last.bounds.union(box)
      } else {
        names.push(Label { name: "{Char(character)}", bounds: box })
      }
    }

    names
  })
}

test "every name reads back over the place where it starts, and ends before its bar line" (
  seed: u32,
) {
  (piece, sheet) = made_up_page(seed, each(:named, :numbered))
  (space, starts) = (sheet.font.staff.space, composer.onsets(piece))
  signature = parse.parse(piece.text).signature
  var done = 0
  for index, seen in read_names(sheet) {
    line = sheet.lines[index]
    heading = Heading(sheet.font, signature, space, index == 0)
    notes = line.symbols.filter(is_head_or_rest)
    written = piece.names.filter(name => done <= name.note < done + notes.size)
    expect seen.map(label => label.name) == written.map(name => name.text)

    for at, name in written {
      (box, note, x) = (seen[at].bounds, piece.notes[name.note], notes[name.note - done].x)
      bar_line = line.bar_lines.first_where(rect => rect.left > x)?.left
      limit = bar_line else staff_end(line)
      expect box.right < limit

      is_centered = note.pitch is none and starts[name.note] == 0 and note.ends_bar
      bar_start = line.bar_lines.last_where(rect => rect.left < x)?.right else heading.end
      onset = if is_centered { bar_start + space } else { x }
      if name.delay == 0 {
        expect box.left == onset
        continue
      }

      next = min(limit, notes.get(name.note - done + 1)?.x else limit)
      expect onset < box.left < next

      // The note's own room ends at the bar line or with the staff, or else at most three spaces
      // before the next note, where an accidental begins.
      (length, delay) = (composer.ticks(note.denominator, note.dots), name.delay)
      expect 4 * length * (next - box.left) >= 3 * (length - delay) * (next - onset - 1)
      ends_line = name.note + 1 == done + notes.size
      span = next - onset - if note.ends_bar { 1 } else if ends_line { 0 } else { 3 * space }
      expect 4 * length * (box.left - onset) >= 3 * delay * span
    }

    done += notes.size
  }
}

test "a line's names are as low as leaves white over the music, the numbers and the staff" (
  seed: u32,
) {
  set_time_limit(120s)
  (_, sheet) = made_up_page(seed, each(:named, :numbered))
  space = sheet.font.staff.space
  for index, names in read_names(sheet) {
    line = sheet.lines[index]
    music = layer(sheet, line, Drawing { ..line, labels: [] })
    spare_rows = names.map(name => {
      (left, right) = (name.bounds.left - space.ceil_div(4), name.bounds.right + space.ceil_div(4))
      beneath = ink_in(music, Rect { ..music.bounds, left, right }) else panic("there's a staff")
      numbers = line.numerals.map(number => number.bounds).filter(box => {
        max(box.left - name.bounds.right, name.bounds.left - box.right) < 2 * space
      })

      top = numbers.map(box => box.top).min() else 0
      min(min(beneath.top, top) - space.ceil_div(2), -space) - name.bounds.bottom
    })

    expect names.is_empty() or spare_rows.min() == 0
  }
}

test "the width that's asked for is just enough for the names and numbers" (seed: u32) {
  (piece, sheet) = made_up_page(seed, each(:named, :numbered))
  (melody, staff, step) = (parse.parse(piece.text), sheet.font.staff, piece.number_every)
  needed = width_asked_for(melody, staff, step)
  expect Page(melody, staff, needed - 1, step) fails :too_narrow(_)
  expect Page(melody, staff, needed, step) succeeds
}

test "a melody is drawn at any width that some way of breaking its lines would fit" (seed: u32) {
  set_time_limit(120s)
  var rng = random.new(seed)
  plain = composer.compose(edit rng, 8)
  melody = parse.parse(composer.with_names(edit rng, plain).text)
  font = Font(Staff { space: 4 + rng.below(3) })
  (events, margin) = (notation.notate(melody), font.staff.space)

  // The least width for the first so many events, over every place where their last line may begin.
  var widths: List<Int> = [0]
  for end in 1..=events.size {
    ways = List.filled_by(end, first => {
      start = Heading(font, melody.signature, margin, first == 0).end
      max(widths[first], start + fitting.unstretched_width(font, events[first..end]) + margin)
    })

    widths.push(ways.min() else panic("there's a way"))
  }

  needed = widths[events.size]
  expect width_asked_for(melody, font.staff) <= needed
  for extra in [0, 1, rng.below(needed)] {
    expect Page(melody, font.staff, needed + extra) succeeds
  }
}

test "a line ends early only if the next bar, beam or note wouldn't fit with all that's over it" (
  seed: u32,
) {
  set_time_limit(120s)
  (piece, sheet) = made_up_page(seed, each(:named, :numbered))
  melody = parse.parse(piece.text)
  (font, events) = (sheet.font, notation.notate(melody, piece.number_every))
  var done = 0
  for line in sheet.lines {
    heading = Heading(font, melody.signature, font.staff.space, done == 0)
    room = sheet.width - font.staff.space - heading.end
    end = done + line.symbols.count(is_head_or_rest)
    for longer in end + 1..=events.size {
      is_as_good = break_rank(events[longer - 1]) >= break_rank(events[end - 1])
      expect not is_as_good or fitting.unstretched_width(font, events[done..longer]) > room
    }

    done = end
  }
}

fn break_rank(event: Event) -> Int {
  if event.bar_line is not none { 2 } else if event.is_beamed_to_next { 0 } else { 1 }
}
