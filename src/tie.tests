fn column_ink(image: Canvas, x: Int) -> List<Int> {
  List.filled_by(image.bounds.height(), row => Int(image.ink(x, image.bounds.top + row)))
}

test "a tie is unbroken and symmetrical, and tapers from a solid crown to tips that curve away" {
  staff = Staff { space: each(4..=16) }
  first = Rect { left: 0, top: -999, right: 1, bottom: 999 }
  for direction in Direction.all {
    for position in -7..=7 {
      for spaces in [3, 12] {
        tie = fit(staff, position, direction, first, first.moved(spaces * staff.space, 0))
        var image = Canvas(tie.bounds)
        tie.paint(staff, edit image)
        columns = List.filled_by(tie.bounds.width(), x => column_ink(image, tie.bounds.left + x))
        expect columns == columns.reversed()
        expect columns.all(column => column.sum() >= 160)

        (tip, crown) = (columns[0], columns[columns.size / 2])
        expect crown.all(ink => ink == 0 or ink == 255)
        expect tip.sum() < crown.sum()
        nearest = if direction == :up { tip.size - 1 } else { 0 }
        expect tip[nearest] > 0 and crown[nearest] == 0
      }
    }
  }
}
