import ./parse
import ./staff { Direction, StaffHeight }

fn page_of(text: Str, width: Width) -> Page { Page(parse.parse(text), Staff { space: 6 }, width) }

test "every line but a short last one reaches the right margin" {
  page = page_of("G4 A4 B4 C5 ".repeat(5), 240)  // A bar needs 83 pixels, so two fit.
  expect page.lines.map(line => line.lines[0].right == 234) == [true, true, false]
  expect page.lines.map(line => line.stems.size) == [8, 8, 4]
  expect page.height == page.lines.sum(line => page.paint(line).bounds.height())
}

test "a short last line is stretched by a third" {
  page = page_of("G4 A4 B4 C5", 600)
  natural = spacing.natural_width(page.font, notation.notate(parse.parse("G4 A4 B4 C5")))
  heading = Heading(page.font, Melody {}.signature, 6, true)
  expect page.lines[0].lines[0].right == heading.end + natural + natural / 3
}

test "a screen that's too narrow is told the width that works" {
  text = "key C# C4/8 Dbb6/16.. E4/2"
  _ = page_of(text, 1) catch e {
    :too_narrow(needed) = e else panic("the page is narrow, not tall")
    expect page_of(text, needed - 1) fails :too_narrow(_)
    expect page_of(text, needed) succeeds
    return
  }

  panic("one pixel can't be wide enough")
}

// Which way each tie bends, line by line.
fn tie_bends(text: Str, height: StaffHeight, width: Width) -> List<List<Direction>> {
  page = Page(parse.parse(text), Staff.fit(height), width)
  page.lines.map(line => line.ties.map(tie => tie.direction))
}

test "both halves of a split tie bend away from the first note's stem" {
  expect tie_bends("r/2 D5/8 C5 B4 A4~ | A4/1", 25, 170) == [[:up], [:up]]
  expect tie_bends("r/2 F4/8 G4 A4 B4~ | B4/2 r", 25, 170) == [[:down], [:down]]
  expect tie_bends("r/2 r/4 C5~ | C5/8 G4 E4 C4 D4/2", 33, 240) == [[:up], [:up]]
}

test "a half that arrives on its note's stem side stops short of the stem" {
  line = page_of("r/2 F4/8 G4 A4 B4~ | B4/2 r", 170).lines[1]
  expect line.ties[0].bounds.right < line.stems[0].left
}

test "a half that leaves a line stops just short of the bar line" {
  line = page_of("r/2 F4/8 G4 A4 B4~ | B4/2 r", 170).lines[0]
  expect line.lines[line.lines.size - 1].left - line.ties[0].bounds.right == 2
}

test "a split tie from a whole note bends as it would from a half note" {
  expect tie_bends("G4/1~ | G4/8 C5 E5 F5 E5/4 D5", 17, 130) == [[:down], [:down]]
}

test "each tie in a split chain goes by its own first note" {
  expect tie_bends("E5/8 D5 C5 G4~ G4/2~ | G4/8 C5 E5 F5 r/2", 25, 190) == [[:up, :down], [:down]]
}

test "a tie in a split beam goes by the stem that's drawn, and not by the whole beam's" {
  expect tie_bends("G4/8 A4~ A4 G5", 25, 105) == [[:down], [:down]]
}

test "a tie that isn't split is one curve" {
  expect tie_bends("r/2 D5/8 C5 B4 A4~ | A4/1", 25, 600) == [[:up]]
}
