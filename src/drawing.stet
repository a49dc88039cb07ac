// One line of music, with everything in its place and ready to paint.
import ./beam { Segment }
import ./canvas { Canvas, Rect }
import ./font { Font, Symbol }
import ./staff { Direction }
import ./tie { Tie }

pub data Drawing {
  symbols: List<Symbol> = [],
  lines: List<Rect> = [],  // Staff lines first, and then ledger lines and bar lines.
  stems: List<Rect> = [],
  beams: List<Segment> = [],
  ties: List<Tie> = [],
  leaving_tie: Direction? = none,  // The bend of a tie that goes on to the next line.
}

// The part of the page that this line takes: all of its ink, with a margin above and below.
pub fn Drawing.strip(self, font: Font, page_width: Int) -> Rect {
  staff = font.staff

  // Every strip leaves room for ordinary stems, so that most staves are evenly spaced.
  reserved = 2 * staff.space
  var ink = Rect { left: 0, top: -reserved, right: 0, bottom: staff.height() + reserved }
  for symbol in @symbols { ink = ink.union(font.bounds(symbol)) }
  for stem in @stems { ink = ink.union(stem) }
  for segment in @beams { ink = ink.union(segment.beam.bounds(staff)) }
  for tie in @ties { ink = ink.union(tie.bounds) }

  Rect { left: 0, top: ink.top - staff.space, right: page_width, bottom: ink.bottom + staff.space }
}

pub fn Drawing.paint(self, font: Font, edit strip: Canvas) {
  for line in @lines { strip.fill(line) }
  for stem in @stems { strip.fill(stem) }
  for symbol in @symbols { font.paint(symbol, edit strip) }
  for segment in @beams { segment.paint(font.staff, edit strip) }
  for tie in @ties { tie.paint(font.staff, edit strip) }
}
