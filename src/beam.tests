const small = Staff { space: 8 }

fn stems_at(positions: [Int]) -> List<Stem> {
  List.filled_by(positions.size, index => Stem { x: 60 * index, position: positions[index] })
}

test "outside the staff, a beam keeps its full slant" {
  expect fit(small, stems_at([2, 6]), :up, 1, []).drop == -8
}

test "inside the staff, a beam is flattened until it stays on one line" {
  beam = fit(small, stems_at([-6, -2]), :up, 1, [])

  // It hangs from the top line, which is row 0, on the left, and sits on it on the right.
  expect (beam.top, beam.top + beam.drop + 4) == (1, 0)
}

test "a flat beam that would float in a space is moved to a line" {
  // Just clearing the accidental would put it in rows 3 to 6, one row short of a line.
  beam = fit(small, stems_at([-4, -4]), :up, 1, [Rect { left: 20, top: 9, right: 25, bottom: 30 }])
  expect not Beam { ..beam, top: 3 }.is_clean(small)
  expect (beam.top, beam.drop) == (1, 0)
}

test "a beam slants a quarter of a space for each step, up to one space and one in five" {
  expect [4, 5, 6, 7, 8, 12].map(last => fit(small, stems_at([4, last]), :up, 1, []).drop)
    == [0, -2, -4, -6, -8, -8]

  close = [Stem { x: 0, position: 4 }, Stem { x: 19, position: 12 }]
  expect fit(small, close, :up, 1, []).drop == -4
}

test "a beam is flat over a peak" { expect fit(small, stems_at([2, 8, 4]), :up, 1, []).drop == 0 }

test "for any two notes, a beam never slants against them, and its shorter stem is ordinary" {
  staff = Staff { space: each(4..=14) }
  for bars in 1..=3 {
    for first in -6..=6 {
      for last in -6..=6 {
        beam = fit(staff, stems_at([first, last]), :up, bars, [])
        expect beam.drop * (first - last) >= 0

        inner_edge = 2 * (beam.top + beam.depth(staff))
        halves = min(
          staff.center_in_halves(first) - inner_edge,
          staff.center_in_halves(last) - inner_edge - 2 * beam.drop,
        )
        expect 4 * staff.space <= halves <= 8 * staff.space

        mirrored = fit(staff, stems_at([-first, -last]), :down, bars, [])
        expect mirrored.drop == -beam.drop
        expect mirrored.top == staff.height() - beam.top - beam.depth(staff)
      }
    }
  }
}
