import ./parse

fn events_of(text: Str) -> List<Event> { notation.notate(parse.parse(text)) }

test "a line ends at the last bar line that fits, and splits a bar only if none does" {
  font = Font(Staff { space: 6 })
  events = events_of("G4 A4 B4 C5 | G4 A4 B4 C5 | G4/1")
  (one_bar, two_bars) = (natural_width(font, events[..4]), natural_width(font, events[..8]))
  rooms = [5, one_bar - 1, one_bar, two_bars - 1, two_bars, 1000]
  expect rooms.map(room => line_length(font, events, room)) == [0, 3, 4, 4, 8, 9]
}

test "a stretched line ends exactly at the margin, with equal notes evenly spaced" {
  font = Font(Staff { space: 6 })
  events = events_of("E5/8 D5 B4 C5 D5/2")  // A flag on a rising stem would take more room.
  for right in 200..300 {
    slots = justify(font, events, 10, right)
    steps = List.filled_by(4, index => slots[index + 1].x - slots[index].x).sorted()
    expect slots[4].end == right
    expect steps[3] - steps[0] <= 1
    expect right - slots[4].x > steps[3]
  }
}

test "a beam is only split if it's wider than the line" {
  font = Font(Staff { space: 6 })
  events = events_of("G4/16 A4 B4 C5 G4 A4 B4 C5")
  expect line_length(font, events, natural_width(font, events[..7])) == 4
  expect line_length(font, events, natural_width(font, events[..3])) == 3
}

test "a rest that fills its bar is centered" {
  font = Font(Staff { space: 10 })
  rest = justify(font, events_of("r/1 | C4/1")[..1], 0, 101)[0]
  expect (rest.x, rest.x + font.width(:whole_rest)) == (44, 56)
}

test "a rest that only starts or ends its bar is placed as a note would be" {
  font = Font(Staff { space: 10 })
  slots = justify(font, events_of("r/2 r/2"), 0, 200)
  expect slots.map(slot => slot.x - slot.start) == [10, 0]
}
