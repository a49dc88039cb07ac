// How each symbol is drawn. A glyph's origin is at its left edge, in the middle of the line or the
// space that it stands on. Upright strokes, and the boxes of noteheads and dots, are whole pixels.
import ./music { Alteration, Value }
import ./outlines { Outline }
import ./shape { Ellipse, Knot, Shape }
import ./staff { Staff }

pub type Glyph =
  | whole_head
  | half_head
  | black_head
  | dot
  | flag_up
  | flag_down
  | short_flag_up
  | short_flag_down
  | double_flat
  | flat
  | natural
  | sharp
  | double_sharp
  | treble_clef
  | bass_clef
  | whole_rest
  | half_rest
  | quarter_rest
  | eighth_rest
  | sixteenth_rest
  | thirty_second_rest
  | zero
  | one
  | two
  | three
  | four
  | five
  | six
  | seven
  | eight
  | nine

pub table head(value: Value) -> Glyph {
  :whole => :whole_head
  :half  => :half_head
  else   => :black_head
}

pub table rest(value: Value) -> Glyph {
  :whole         => :whole_rest
  :half          => :half_rest
  :quarter       => :quarter_rest
  :eighth        => :eighth_rest
  :sixteenth     => :sixteenth_rest
  :thirty_second => :thirty_second_rest
}

pub fn accidental(alteration: Alteration) -> Glyph {
  [Glyph.double_flat, :flat, :natural, :sharp, :double_sharp][alteration + 2]
}

pub fn digit(number: Int) -> Glyph {
  require 0 <= number <= 9

  Glyph.all[Int(Glyph.zero) + number]
}

type Pen { staff: Staff, origin: F64, shape: Shape }

// `origin` is how far the glyph's origin is below a pixel's top edge.
pub fn draw(glyph: Glyph, staff: Staff, origin: F64) -> Shape {
  var pen = Pen { staff, origin, shape: Shape() }
  match glyph {
    :whole_head => pen.whole_head()
    :half_head => pen.half_head()
    :black_head => pen.shape.ellipse(pen.head(130, 0.25))
    :dot => pen.dot(0, 0)
    :flag_up => pen.trace(outlines.flag)
    :flag_down => pen.trace(outlines.upside_down(outlines.flag))
    :short_flag_up => pen.trace(outlines.short_flag)
    :short_flag_down => pen.trace(outlines.upside_down(outlines.short_flag))
    :double_flat => for left in [0, pen.flat_width()] { pen.flat(left) }
    :flat => pen.flat(0)
    :natural => pen.natural()
    :sharp => pen.sharp()
    :double_sharp => pen.double_sharp()
    :treble_clef => pen.treble_clef()
    :bass_clef => pen.bass_clef()
    :whole_rest => pen.block_rest(0.0, 0.55)
    :half_rest => pen.block_rest(-0.55, 0.0)
    :quarter_rest => pen.trace_all(outlines.quarter_rest)
    :eighth_rest => pen.hooked_rest(1)
    :sixteenth_rest => pen.hooked_rest(2)
    :thirty_second_rest => pen.hooked_rest(3)
    :zero | :one | :two | :three | :four | :five | :six | :seven | :eight | :nine =>
      pen.trace_all(outlines.digits[Int(glyph) - Int(Glyph.zero)])
  }

  pen.shape
}

fn Pen.pixels(self, spaces: F64) -> F64 { spaces * F64(@staff.space) }

// A stroke that's thinner than a pixel would fade to gray.
fn Pen.weight(self, spaces: F64) -> F64 { max(1.0, @pixels(spaces)) }

fn Pen.knot(self, x: F64, y: F64, width: F64) -> Knot {
  weight = @weight(width)

  // A stroke that was thickened to a pixel mustn't spill past the glyph's left edge.
  Knot { x: max(@pixels(x), weight / 2.0), y: @origin + @pixels(y), width: weight }
}

fn Pen.trace(edit self, outline: Outline) {
  @shape.curve(outline.map(((x, y, width)) => @knot(x, y, width)))
}

fn Pen.trace_all(edit self, strokes: [Outline]) {
  for stroke in strokes { @trace(stroke) }
}

// `left` is in pixels, and the ends are in spaces.
fn Pen.upright(edit self, left: Int, top: F64, bottom: F64) {
  (from, to) = ((@origin + @pixels(top)).round(), (@origin + @pixels(bottom)).round())
  @shape.box(F64(left), from, F64(left + @staff.thickness()), to)
}

fn Pen.head(self, width_percent: Int, lean: F64) -> Ellipse {
  x_radius = F64(@staff.percent(width_percent)) / 2.0
  Ellipse { x: x_radius, y: @origin, x_radius, y_radius: F64(@staff.head_height()) / 2.0, lean }
}

fn Pen.half_head(edit self) {
  outer = @head(130, 0.25)
  (x_radius, y_radius) = (outer.x_radius - @weight(0.14), outer.y_radius - @weight(0.19))

  // A small hole is made rounder, since a slim one would vanish behind a staff line.
  lean = if @staff.space < 8 { outer.lean } else { 0.55 }
  @shape.ring(outer, Ellipse { ..outer, x_radius, y_radius, lean })
}

fn Pen.whole_head(edit self) {
  outer = @head(170, 0.0)
  (x_radius, y_radius) = (outer.x_radius * 0.45, outer.y_radius - @weight(0.12))
  @shape.ring(outer, Ellipse { ..outer, x_radius, y_radius, lean: -0.3 })
}

// A dot is sized to leave the same whole number of white rows above and below it in its space.
fn Pen.dot(edit self, left: Int, positions_up: Int) {
  white = @staff.space - @staff.thickness()
  radius = F64(white - 2 * ((white + 2) / 4)) / 2.0
  (x, y) = (F64(left), @origin - @pixels(F64(positions_up) / 2.0))
  if radius <= 1.0 {
    @shape.box(x, y - radius, x + 2.0, y + radius)  // A round one this small would be all gray.
  } else {
    @shape.disc(Knot { x: x + radius, y, width: 2.0 * radius })
  }
}

// The distance between the two uprights of a sharp or a natural, which always have white between.
fn Pen.upright_pitch(self, percent: Int) -> Int { max(2, @staff.percent(percent)) }

fn Pen.crossbars(edit self, width: Int) {
  for y in [-0.5, 0.5] {
    @shape.rising_bar(0.0, F64(width), @origin + @pixels(y), @weight(0.3), 0.3 * F64(width))
  }
}

fn Pen.sharp(edit self) {
  (overhang, pitch) = (@staff.percent(22), @upright_pitch(42))
  @upright(overhang, -1.2, 1.4)
  @upright(overhang + pitch, -1.4, 1.2)
  @crossbars(2 * overhang + pitch + @staff.thickness())
}

fn Pen.natural(edit self) {
  pitch = @upright_pitch(54)
  @upright(0, -1.4, 0.7)
  @upright(pitch, -0.7, 1.4)
  @crossbars(pitch + @staff.thickness())
}

fn Pen.flat_width(self) -> Int { @staff.percent(75) + @staff.thickness() }

fn Pen.flat(edit self, left: Int) {
  @upright(left, -1.7, 0.65)
  bowl = outlines.flat_bowl.map(((x, y, width)) => @knot(x, y, width))
  @shape.curve(bowl.map(knot => Knot { ..knot, x: knot.x + F64(left) }))
}

fn Pen.double_sharp(edit self) {
  for y in [-0.35, 0.35] {
    @trace([(0.16, y, 0.32), (0.51, 0.0, 0.1), (0.86, -y, 0.32)])
  }
}

fn Pen.treble_clef(edit self) {
  @trace(outlines.treble_clef)
  @shape.disc(@knot(0.92, 2.05, 0.76))
}

fn Pen.bass_clef(edit self) {
  @trace(outlines.bass_clef)
  @shape.disc(@knot(0.52, 0.0, 0.8))
  for position in [-1, 1] { @dot(@staff.percent(245), position) }
}

fn Pen.block_rest(edit self, top: F64, bottom: F64) {
  (from, to) = ((@origin + @pixels(top)).round(), (@origin + @pixels(bottom)).round())
  @shape.box(0.0, from, F64(@staff.percent(120)), to)
}

// Each hook's blob is in a space of its own, and the hooks hang from one slanting stroke.
fn Pen.hooked_rest(edit self, hooks: Int) {
  slant = 0.3
  top = if hooks == 3 { -1.5 } else { -0.5 }
  @trace([(0.8 + slant * F64(hooks), top - 0.2, 0.12), (0.55, top + F64(hooks) + 0.5, 0.14)])
  for hook in 0..hooks {
    (x, y) = (slant * F64(hooks - 1 - hook), top + F64(hook))
    @shape.disc(@knot(x + 0.28, y, 0.54))
    @trace([(x + 0.28, y + 0.18, 0.14), (x + 0.7, y + 0.14, 0.12), (x + 1.08, y - 0.17, 0.1)])
  }
}
