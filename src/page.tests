import ./parse

fn page_of(text: Str, width: Width) -> Page { Page(parse.parse(text), Staff { space: 6 }, width) }

test "every line but a short last one reaches the right margin" {
  page = page_of("G4 A4 B4 C5 ".repeat(5), 240)  // A bar needs 83 pixels, so two fit.
  expect page.lines.map(line => line.lines[0].right == 234) == [true, true, false]
  expect page.lines.map(line => line.stems.size) == [8, 8, 4]
  expect page.height == page.lines.sum(line => page.paint(line).bounds.height())
}

test "a screen that's too narrow is told the width that works" {
  text = "key C# C4/8 Dbb6/16.. E4/2"
  _ = page_of(text, 1) catch e {
    :too_narrow(needed) = e else panic("the page is narrow, not tall")
    expect page_of(text, needed - 1) fails :too_narrow(_)
    expect page_of(text, needed) succeeds
    return
  }

  panic("one pixel can't be wide enough")
}
