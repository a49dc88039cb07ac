import ./fitting { unstretched_width }
import ./parse
import ./staff { Space }

pub fn events_of(text: Str) -> List<Event> { notation.notate(parse.parse(text)) }

test "a stretched line ends exactly at the margin, with equal notes evenly spaced" {
  font = Font(Staff { space: 6 })
  events = events_of("E5/8 D5 B4 C5 D5/2")  // A flag on a rising stem would take more room.
  for right in 200..300 {
    slots = justify(font, events, 10, right).slots
    steps = List.filled_by(4, index => slots[index + 1].x - slots[index].x).sorted()
    expect slots[4].end == right
    expect steps[3] - steps[0] <= 1
    expect right - slots[4].x > steps[3]
  }
}

test "a rest that fills its bar is centered" {
  font = Font(Staff { space: 10 })
  rest = justify(font, events_of("r/1 | C4/1")[..1], 0, 101).slots[0]
  expect (rest.x, rest.x + font.width(:whole_rest)) == (44, 56)
}

test "a rest that only starts or ends its bar is placed as a note would be" {
  font = Font(Staff { space: 10 })
  slots = justify(font, events_of("r/2 r/2"), 0, 200).slots
  expect slots.map(slot => slot.x - slot.start) == [10, 0]
}

fn layout_of(text: Str, width: Int) -> Layout {
  justify(Font(Staff { space: 6 }), events_of(text), 0, width)
}

// Lays out the line with no stretch.
fn tight_layout(line: [Event], space: Space = 6) -> Layout {
  font = Font(Staff { space })
  justify(font, line, 0, unstretched_width(font, line))
}

fn Layout.steps(self) -> List<Int> {
  List.filled_by(@slots.size - 1, index => @slots[index + 1].x - @slots[index].x)
}

test "a name reaches over later notes without moving them, even the note of a later name" {
  expect tight_layout(events_of(each("[Cmaj7] G4/8 A4 B4/2.", "[Cmaj7] G4/8 A4 [G@4] B4/2."))).slots
    == tight_layout(events_of("G4/8 A4 B4/2.")).slots
}

test "names that fit a stretched line move no note, though they'd crowd a tight one" {
  (named, plain) = ("[Cmaj7] G4 [Dm7] A4 B4 C5", "G4 A4 B4 C5")
  expect tight_layout(events_of(named)).steps()[0] > tight_layout(events_of(plain)).steps()[0]
  for width in 210..260 {
    expect layout_of(named, width).slots == layout_of(plain, width).slots
  }
}

test "the notes under a long name share the room that it needs, and the others stay as they were" {
  layout = tight_layout(events_of("[Ebmaj7(#11)/Bb] B4 B4 B4 [C] B4 | B4 B4"))
  (steps, plain) = (layout.steps(), tight_layout(events_of("B4 B4 B4 B4 | B4 B4")).steps())
  expect layout.labels[1].bounds.left - layout.labels[0].bounds.right == 6
  expect steps[..3].all(step => (step - steps[0]).abs() <= 1) and steps[3..] == plain[3..]
}

test "a bar is widened until its name ends a column before the bar line" {
  layout = tight_layout(events_of("[Ebmaj7(#11)/Bb] G4/2 A4 | G4/1"))
  expect layout.labels[0].bounds.right == layout.slots[1].end - 2
}

test "later names stand in proportion where there's room, and go by their beats over a rest" {
  for note in ["G4/1", "r/1"] {
    layout = layout_of("[C] [D@2] [E@3] [F@4.5] {note} | G4/1", 600)
    span = layout.slots[0].end - 1 - 6
    expect layout.labels.map(label => label.bounds.left - 6)
      == [0, span / 4, span / 2, span * 7 / 8]
  }
}

test "a name that starts just after its note stands past the notehead, and moves no note" {
  layout = tight_layout(events_of("[G@1.5] G4/1"))
  expect layout.slots == tight_layout(events_of("G4/1")).slots
  expect layout.labels[0].bounds.left == layout.slots[0].x + 10
}

test "a crowded name gives up a quarter of its distance from either end, and no more" {
  (text, eighths) = each(("[Cmaj7] [G@1.5] G4/1", 1), ("[C] [G7sus4@4.5] G4/1", 7))
  layout = tight_layout(events_of("{text} | G4/1"))
  (x, span) = (layout.labels[1].bounds.left - 6, layout.slots[0].end - 1 - 6)
  (kept, share) = if eighths == 1 { (span - x, 8 - eighths) } else { (x, eighths) }
  expect kept == (3 * span * share).ceil_div(32)
}

// The events of a melody from one bar on, where every bar is a single note.
pub fn numbered_from(bar: Int, text: Str, number_every: notation.NumberEvery) -> List<Event> {
  notation.notate(parse.parse(text), number_every).split_off(bar - 1)
}

fn unnumbered(line: [Event]) -> List<Event> {
  line.map(event => Event { ..event, bar_number: none })
}

pub fn narrow_bars(count: Int) -> Text { "time 1/32 " + "B4/32 ".repeat(count) }

test "a number begins at its bar line or at the line's start, and moves no note if it has room" {
  line = numbered_from(1, "C4/4 | C4/2 D4 | r/1 | C4/8", 1)[1..]
  layout = tight_layout(line, space: 4)
  expect layout.slots == tight_layout(unnumbered(line), space: 4).slots
  expect layout.numerals.map(each => (each.bar, each.bounds.left))
    == [(1, 0), (2, layout.slots[1].end - 1), (3, layout.slots[2].end - 1)]
}

test "a number reaches over a later bar that has none" {
  line = numbered_from(101, narrow_bars(104), 2)
  layout = tight_layout(line, space: 4)
  expect layout.slots == tight_layout(unnumbered(line), space: 4).slots
  expect layout.numerals[0].bounds.right > layout.slots[0].end
}

test "narrow bars are widened until their numbers are a space apart, and inside the staff" {
  layout = tight_layout(numbered_from(1000, narrow_bars(1002), 1), space: 4)
  [first, second, third] =
    layout.numerals.map(each => each.bounds)[..] else panic("there are three")
  expect (second.left - first.right, third.left - second.right) == (4, 4)
  expect third.right == layout.slots[2].end - 1
}
