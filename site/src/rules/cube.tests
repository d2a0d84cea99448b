test "the front's edges lead to the four faces around it" {
  expect Spot { face: :front, column: 3, row: 0 }.step(:north)
    == Spot { face: :top, column: 3, row: 14 }
  expect Spot { face: :front, column: 3, row: 14 }.step(:south)
    == Spot { face: :bottom, column: 3, row: 0 }
  expect Spot { face: :front, column: 14, row: 3 }.step(:east)
    == Spot { face: :right, column: 0, row: 3 }
  expect Spot { face: :front, column: 0, row: 3 }.step(:west)
    == Spot { face: :left, column: 14, row: 3 }
}

test "edges that are apart on a paper cube join the right way round" {
  expect Spot { face: :top, column: 3, row: 0 }.step(:north)
    == Spot { face: :back, column: 11, row: 0 }
  expect Spot { face: :top, column: 14, row: 3 }.step(:east)
    == Spot { face: :right, column: 11, row: 0 }
  expect Spot { face: :bottom, column: 0, row: 3 }.step(:west)
    == Spot { face: :left, column: 11, row: 14 }
}

test "every spot has an index of its own" {
  for index in 0..spot_count { expect spot_at(index).index() == index }
}
