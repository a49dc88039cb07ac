import ./canvas { Rect }
import ./looking { is_head_or_rest, music_of, staff_end }
import ./measuring
import ./parse
import ./samples { width_asked_for }
import ./staff { Direction, StaffHeight }

fn page_of(text: Str, width: Width) -> Page { Page(parse.parse(text), Staff { space: 6 }, width) }

test "every line but a short last one reaches the right margin" {
  page = page_of("G4 A4 B4 C5 ".repeat(5), 240)  // A bar needs 83 pixels, so two fit.
  expect page.lines.map(line => staff_end(line) == 234) == [true, true, false]
  expect page.lines.map(line => line.stems.size) == [8, 8, 4]
  expect page.height == page.lines.sum(line => page.paint(line).bounds.height())
}

test "a short last line is stretched by a third" {
  page = page_of("G4 A4 B4 C5", 600)
  bare = measuring.bare_width(page.font, notation.notate(parse.parse("G4 A4 B4 C5")))
  heading = Heading(page.font, Melody {}.signature, 6, true)
  expect staff_end(page.lines[0]) == heading.end + bare + bare / 3
}

test "a screen that's too narrow is told the width that works" {
  text = "key C# C4/8 Dbb6/16.. E4/2"
  needed = width_asked_for(parse.parse(text), Staff { space: 6 })
  expect page_of(text, needed - 1) fails :too_narrow(_)
  expect page_of(text, needed) succeeds
}

// Which way each tie bends, line by line.
fn tie_bends(text: Str, height: StaffHeight, width: Width) -> List<List<Direction>> {
  page = Page(parse.parse(text), Staff.fit(height), width)
  page.lines.map(line => line.ties.map(tie => tie.direction))
}

test "both halves of a split tie bend away from the first note's stem" {
  expect tie_bends("r/2 D5/8 C5 B4 A4~ | A4/1", 25, 170) == [[:up], [:up]]
  expect tie_bends("r/2 F4/8 G4 A4 B4~ | B4/2 r", 25, 170) == [[:down], [:down]]
  expect tie_bends("r/2 r/4 C5~ | C5/8 G4 E4 C4 D4/2", 33, 240) == [[:up], [:up]]
}

test "a half that arrives on its note's stem side stops short of the stem" {
  line = page_of("r/2 F4/8 G4 A4 B4~ | B4/2 r", 170).lines[1]
  expect line.ties[0].bounds.right < line.stems[0].left
}

test "a half that leaves a line stops just short of the bar line" {
  line = page_of("r/2 F4/8 G4 A4 B4~ | B4/2 r", 170).lines[0]
  expect line.bar_lines[0].left - line.ties[0].bounds.right == 2
}

test "a split tie from a whole note bends as it would from a half note" {
  expect tie_bends("G4/1~ | G4/8 C5 E5 F5 E5/4 D5", 17, 130) == [[:down], [:down]]
}

test "each tie in a split chain goes by its own first note" {
  expect tie_bends("E5/8 D5 C5 G4~ G4/2~ | G4/8 C5 E5 F5 r/2", 25, 190) == [[:up, :down], [:down]]
}

test "a tie in a split beam goes by the stem that's drawn, and not by the whole beam's" {
  expect tie_bends("G4/8 A4~ A4 G5", 25, 105) == [[:down], [:down]]
}

test "a tie that isn't split is one curve" {
  expect tie_bends("r/2 D5/8 C5 B4 A4~ | A4/1", 25, 600) == [[:up]]
}

// The boxes of a line's noteheads and rests.
fn Page.notes_on(self, line: Drawing) -> List<Rect> {
  line.symbols.filter(is_head_or_rest).map(symbol => @font.bounds(symbol))
}

fn Drawing.names(self) -> Text { @labels.map(each => each.name).join(" ") }

test "names start over their notes, and a later one stands to the right of its note" {
  page = page_of(
    "key G time 3/4 D4/4 | [G] G4/2 B4/8 G4 | [G7/B] B4/2 A4/4 | [C] G4/2 E4/4 | [D7sus4] [D7@3] D4/2.",
    600,
  )
  (line, notes) = (page.lines[0], page.notes_on(page.lines[0]))
  expect line.names() == "G G7/B C D7sus4 D7"
  expect line.labels[..4].map(each => each.bounds.left) == [1, 4, 6, 8].map(at => notes[at].left)
  expect line.labels[4].bounds.left > notes[8].right
}

test "a name that has room leaves the music just as it was" {
  named = page_of("[Cmaj7] C4/8 D4 E4 F4 G4/2", 600).lines[0]
  expect named.names() == "Cmaj7"
  plain = page_of("C4/8 D4 E4 F4 G4/2", 600).lines[0]
  expect music_of(named) == music_of(plain)
}

test "in a split bar, names go with their notes, and above the highest notes and ties" {
  text = """
    [F#m7b5] A5/16 [B7(#9)] C6 [Ebmaj7/Bb] G5 [C6/9] E6~ [Gdim] E6/4 [Aaug] C4/8 [Dadd9] D4
    [E+] E4/4 | [N.C.] r/1
    """
  page = Page(parse.parse(text), Staff.fit(17), 200)
  expect page.lines.map(line => line.names())
    == ["F#m7b5 B7(#9) Ebmaj7/Bb C6/9", "Gdim Aaug Dadd9 E+ N.C."]
  expect page.lines[0].baseline + page.lines[0].labels[3].bounds.bottom
    <= page.lines[0].ties[0].bounds.top - 2
  expect page.lines[1].labels[4].bounds.left == page.lines[1].bar_lines[0].right + 4
}

test "beats count from the end of a pickup, across a silent bar, and under a tied-over note" {
  text = "key Em time 6/8 [B7@6] B3/4 | [Em] [Am@4] r/2. | E4/4.~ [C@5.5] E4"
  page = Page(parse.parse(text), Staff.fit(33), 600)
  line = page.lines[0]
  (notes, bars) = (page.notes_on(line), line.bar_lines)
  expect line.names() == "B7 Em Am C"
  [b7, em, am, c] = line.labels.map(each => each.bounds)[..] else panic("there are four")
  expect notes[0].right < b7.left and b7.right < bars[0].left
  expect em.left == bars[0].right + 8

  // Am is just past the middle, so that it's a space after Em.
  expect am.left == (em.left + bars[1].left) / 2 + 3 and am.left == em.right + 8
  expect notes[3].right < c.left and c.right < bars[2].left
}

test "a name starts with its bar over a centered rest, whatever its dots" {
  line = page_of("time 7/8 r/2.. | [G] r/2..", 600).lines[0]
  expect line.labels[0].bounds.left == line.bar_lines[0].right + 6
}

test "a name that can't keep its beat before the staff ends asks for the least width where it can" {
  (melody, staff) = (parse.parse("time 6/4 [Bbmaj7(#11)@4] G4/1 A4/2"), Staff.fit(33))
  for width in [1, 220, 257] { expect Page(melody, staff, width) fails :too_narrow(258) }
  for width in 258..400 { expect Page(melody, staff, width).lines.size == 1 }
}

test "a name keeps its beat where a bar is split" {
  page = page_of("time 12/8 E4/8 F4 G4 [Am7@6] A4/4. G4/8 F4 E4 D4/4.", 180)
  (line, notes) = (page.lines[0], page.notes_on(page.lines[0]))
  end = notes.get(4)?.left else staff_end(line)
  expect line.names() == "Am7"
  expect 2 * (line.labels[0].bounds.left - notes[3].left) >= end - notes[3].left
}

test "a name that can't end its line takes the whole of the next beam along, if that fits" {
  page = page_of("time 12/8 [Bbmaj7(#11)@6] G4/2. A4/8 B4 C5 D5/4.", 176)
  expect page.lines.map(line => page.notes_on(line).size) == [4, 1]
  notes = page.notes_on(page.lines[0])
  expect notes[0].right < page.lines[0].labels[0].bounds.left < notes[1].left
}

test "a name keeps its beat in the odd columns that a line's last note is left with" {
  text = """
    key G time 24/32 [Fb@8] D4/4.. [D6/9@17.5] C4/8. A4/8 [B##dim@5] B3/8. [D#badddim@10] A4/8.
    """
  melody = parse.parse(text)
  page = Page(melody, Staff.fit(33), 362)
  line = page.lines[1]
  onset = page.notes_on(line)[1].left
  span = line.bar_lines[0].left - onset

  // The last name starts halfway through its note, and it's so long that it gives up a quarter of
  // that distance. So it begins three eighths of the way along, rounded up.
  expect line.labels[1].bounds.left - onset == (3 * span).ceil_div(8)

  // It was first placed in the note's room as that was before the odd columns were added, where it
  // could begin a pixel earlier.
  events = notation.notate(melody)[3..]
  room = staff_end(line) - Heading(page.font, melody.signature, 8, false).end
  last = fitting.fullest_spread(page.font, events, room).extents[1]
  expect (last.body + last.gap, span) == (162, 163)
}

test "a split bar isn't cut shorter if its last name is in proportion once the line is stretched" {
  melody =
    parse.parse("key G time 24/32 [D#7(maj@1.5] [Dbmaj@4.5] C4/8 [F#@6.5] Gb4/16 [Db] E#3/8.")
  page = Page(melody, Staff.fit(50), 437)
  (font, events) = (page.font, notation.notate(melody))
  starts = [true, false].map(is_first => Heading(font, melody.signature, 12, is_first).end)
  end = staff_end(page.lines[0])

  // The first two notes are too wide for a line until they're stretched, but they share one.
  expect fitting.unstretched_width(font, events[..2]) > end - starts[0]
  notes = page.lines.map(line => page.notes_on(line).map(note => note.left))
  expect notes.map(columns => columns.size) == [2, 1]

  // A line's first note isn't stretched. A space and its ledger lines come before it, and any
  // sharp.
  lead = 12 + font.staff.percent(40)
  expect notes[0][0] == starts[0] + lead
  expect notes[1][0] == starts[1] + lead + font.width(:sharp) + font.staff.clearance()

  // The line is stretched until F# only just fits before the end of the staff. That's how the G
  // flat comes to column 312, and a line with less stretch would have it further left.
  expect page.lines[0].labels[2].bounds.right == end - 1
  expect notes[0][1] == 312
}

test "a width is enough if its line only fits when it's stretched" {
  text = """
    key G time 6/4 F4/16 A#4~ A#4 E4 D5/32 [Ab] [Fb@3.5] [B#aug@4] D3/2 [A#@5.5] G5/4. Cb3/32
    """
  (melody, staff) = (parse.parse(text), Staff.fit(21))
  expect Page(melody, staff, 158).lines.map(line => line.stems.size) == [5, 2, 1]
  needed = width_asked_for(melody, staff)
  expect Page(melody, staff, needed - 1) fails :too_narrow(needed)
  for width in needed..300 { expect Page(melody, staff, width) succeeds }
}

fn numbered(text: Str, height: StaffHeight, width: Width, number_every: NumberEvery) -> Page {
  Page(parse.parse(text), Staff.fit(height), width, number_every)
}

fn Page.numbers(self) -> List<List<Int>> {
  @lines.map(line => line.numerals.map(each => Int(each.bar)))
}

test "numbers stand a space over the staff at their bar lines, and leave the music just as it was" {
  text = "C4/4 D4 E4 F4 | E4/2 D4 | r/1 | C4/1"
  page = numbered(text, 25, 600, 1)
  expect page.numbers() == [[1, 2, 3, 4]]
  (line, plain) = (page.lines[0], page_of(text, 600).lines[0])
  expect music_of(line) == music_of(plain)
  expect line.numerals.map(each => each.bounds.left)
    == [Heading(page.font, Melody {}.signature, 6, true).end]
      + line.bar_lines[..3].map(bar => bar.left)
  expect line.numerals.all(each => (each.bounds.top, each.bounds.bottom) == (-15, -6))
}

test "bar 1 comes after the pickup, and a silent bar counts" {
  text = """
    key F time 3/4 C4/4 | F4/2. | E4/2 D4/4 | C4/2. | r/2. | D4/2 E4/4 | F4/2. | E4/2. |
    D4/2 E4/4 | F4/2. | F4/2
    """
  page = numbered(text, 33, 1024, 4)
  expect page.numbers() == [[1, 5, 9]]
  line = page.lines[0]
  expect line.numerals.map(each => each.bounds.left) == [0, 4, 8].map(at => line.bar_lines[at].left)
}

test "bar lines on different lines of text may have any number of bars between them" {
  page =
    numbered("#Chorus, not #F4\n| G4/4 | C4/1 | # F4\n| D4/1 | E4\nF4 G4 | A4/2 |\n", 25, 600, 1)
  expect page.numbers() == [[1, 2, 3, 4, 5, 6]]
  line = page.lines[0]
  expect page.notes_on(line).size == 7
  expect line.numerals.map(each => each.bounds.left) == line.bar_lines[..6].map(bar => bar.left)
}

test "the count carries on from line to line" {
  page = numbered("C4/1 D4 E4 F4 E4 D4 C4 D4 E4 F4 D4 C4", 17, 200, 1)
  expect page.numbers() == [[1, 2, 3, 4, 5, 6], [7, 8, 9, 10, 11, 12]]
}

test "a split bar is numbered where it begins, and a short last bar has its number" {
  page = numbered("time 12/4 C4/4 D4 E4 F4 E4 D4 C4 D4 E4 F4 E4 D4 | C4/2", 25, 200, 1)
  expect page.numbers() == [[1], [], [2]]
  expect page.lines[2].numerals[0].bounds.left
    == Heading(page.font, Melody {}.signature, 6, false).end
}

test "a number rises alone over a tie in its way, and stays under a sharp that's far above" {
  line = numbered("C4/1 | G5/1~ | G5/1 | C4/1 | C#8/1", 25, 600, 2).lines[0]
  expect line.numerals.map(each => each.bounds.bottom) == [-6, line.ties[0].bounds.top - 3, -6]
}

test "names rise over a number that's under them or just beside them, and over no other" {
  (text, baseline) = each(
    ("[C] C4/1 | C4/1", -18),
    ("C4/1 | C4/2.. [C7] C4/8 | C4/1", -18),
    ("C4/2 [C] C4 | C4/1", -6),
  )
  line = numbered(text, 25, 600, 2).lines[0]
  expect line.numerals.all(each => each.bounds.bottom == -6)
  expect line.baseline == baseline
}
