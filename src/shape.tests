import math { pi }

fn area(take shape: Shape) -> F64 { F64(shape.rasterize().pixels.sum(ink => Int(ink))) / 255.0 }

test "a box is solid on the grid, and gray where it covers half a pixel" {
  var shape = Shape()
  shape.box(-1.0, 0.0, 1.5, 1.0)
  expect shape.rasterize().pixels == [255, 255, 128]
}

test "drawing over a soft edge doesn't darken it" {
  var shape = Shape()
  for _ in 0..3 { shape.box(0.0, 0.0, 0.5, 1.0) }
  expect shape.rasterize().pixels == [128]
}

test "an ellipse fills its box however it leans, and has the right area" {
  lean = each(0.0, 0.3, 0.6)
  var shape = Shape()
  shape.ellipse(Ellipse { x: 6.0, y: 0.0, x_radius: 6.0, y_radius: 4.0, lean })
  expect shape.rasterize().bounds == Rect { left: 0, top: -4, right: 12, bottom: 4 }
  expect (area(shape) - 24.0 * pi * (1.0 - lean * lean).sqrt()).abs() < 0.1
}

test "a ring's hole is white" {
  outer = Ellipse { x: 0.0, y: 0.0, x_radius: 5.0, y_radius: 4.0 }
  var shape = Shape()
  shape.ring(outer, Ellipse { ..outer, x_radius: 3.0, y_radius: 2.0 })
  expect shape.rasterize().ink(0, 0) == 0
  expect (area(shape) - 14.0 * pi).abs() < 0.1
}

test "strokes have the right areas" {
  var stroke = Shape(), bar = Shape()
  stroke.curve([Knot { x: 0.0, y: 0.0, width: 2.0 }, Knot { x: 6.0, y: 8.0, width: 2.0 }])
  bar.rising_bar(0.0, 10.0, 0.0, 3.0, 2.0)
  expect (area(stroke) - (20.0 + pi)).abs() < 0.4
  expect (area(bar) - 30.0).abs() < 0.1
}
