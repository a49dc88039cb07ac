import ./measuring { bare_width }
import ./spacing { events_of, narrow_bars, numbered_from }
import ./staff { Staff }

test "a line ends at the last bar line that fits, and splits a bar only if none does" {
  font = Font(Staff { space: 6 })
  events = events_of("G4 A4 B4 C5 | G4 A4 B4 C5 | G4/1")
  (one_bar, two_bars) = (bare_width(font, events[..4]), bare_width(font, events[..8]))
  rooms = [5, one_bar - 1, one_bar, two_bars - 1, two_bars, 1000]
  expect rooms.map(room => line_length(font, events, room)) == [0, 3, 4, 4, 8, 9]
}

test "a beam is only split if it's wider than the line" {
  font = Font(Staff { space: 6 })
  events = events_of("G4/16 A4 B4 C5 G4 A4 B4 C5")
  expect line_length(font, events, bare_width(font, events[..7])) == 4
  expect line_length(font, events, bare_width(font, events[..3])) == 3
}

test "a line ends at the last bar line that fits with its names, or else the last note" {
  font = Font(Staff { space: 6 })
  events = events_of("G4 A4 [Cmaj7(#11)] B4 C5 | [Dm7b5/Ab] G4 A4 B4 [G7sus4] C5 | G4/1")
  for (length, shorter) in [(3, 2), (4, 3), (8, 4), (9, 8)] {
    room = unstretched_width(font, events[..length])
    expect line_length(font, events, room) == length
    expect line_length(font, events, room - 1) == shorter
  }
}

test "a note whose name can't end a line takes the next notes along, even from inside a beam" {
  font = Font(Staff { space: 6 })
  events = events_of("time 12/8 [Bbmaj7(#11)@6] G4/2. A4/8 B4 C5 D5/4.")
  fallback = fallback_line(font, events)
  expect fallback.length == 2 and fallback.width < unstretched_width(font, events[..1])
  expect line_length(font, events, fallback.width - 1) == 0
  expect line_length(font, events, fallback.width) >= 2
}

test "a line ends at the last bar line that fits with its numbers" {
  font = Font(Staff { space: 4 })
  events = numbered_from(1001, narrow_bars(1006), each(1, 2))
  for length in 1..=6 {
    room = unstretched_width(font, events[..length])
    expect line_length(font, events, room) == length
    expect line_length(font, events, room - 1) == length - 1
  }
}
