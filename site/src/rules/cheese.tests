import ./samples { aged }

fn middle(face: Face) -> SpotIndex { cube.middle_of(face).index() }

test "the face against the board stays damp, sour and bare, and recovers once it's turned up" {
  var cheese = aged(:blanche, 14)
  under = copy cheese.rind.patches[middle(:bottom)]
  expect under.climate.moisture > 950 and under.climate.acidity == 900 and under.life.cover() == 0

  cheese.pose = cheese.pose.after(:flip)
  for _ in 0..14 { cheese.pass_day() }
  expect cheese.rind.patches[middle(:bottom)].life.ruler() is some(:white | :fur)
  expect cheese.rind.patches[middle(:top)].life.cover() < 100
}

test "ripening creeps in faster under a living face than under the one on the board" {
  cheese = aged(:blanche, 20)
  expect cheese.paste.depth_under(middle(:bottom)) == 160
  expect cheese.paste.depth_under(middle(:top)) > 250
}

test "the layers under a patch tell what was done to it on each day" {
  var cheese = aged(:blanche, 1), brush = Brush.clean()
  cheese.tend(:salt, :around(cube.middle_of(:top)), edit brush)
  cheese.pass_day()
  cheese.tend(:cloth, :all_over, edit brush)
  cheese.pass_day()
  cheese.pose = cheese.pose.after(:flip)
  cheese.tend(:brush, :all_over, edit brush)
  cheese.pass_day()

  top = cheese.paste.rings.map(ring => ring.layers[middle(:top)])
  expect top.map(layer => layer.care)
    == [Care {}, Care { was_salted: true }, Care { was_washed: true }, Care {}]
  expect top.map(layer => layer.was_on_board) == [false, false, false, true]

  bottom = cheese.paste.rings.map(ring => ring.layers[middle(:bottom)])
  expect bottom.map(layer => layer.care) == [Care {}, Care {}, Care {}, Care { was_brushed: true }]
}

test "a bloom survives two days on the board" {
  var cheese = aged(:blanche, 20)
  for turn in 0..2 {
    cheese.pose = cheese.pose.after(:flip)
    for _ in 0..2 + 4 * turn { cheese.pass_day() }
  }

  expect cheese.amount(:white, middle(:top)) > 500
}

test "a dab picks up from its very rim, but not from beyond it, and sows every patch that it covers" {
  var cheese = aged(:blanche, 0), brush = Brush.clean()
  cheese.rind.patches[Spot { face: :top, column: 9, row: 8 }.index()].life.set(:blue, 1)
  cheese.rind.patches[Spot { face: :top, column: 9, row: 9 }.index()].life.set(:fur, 900)
  cheese.tend(:brush, :around(cube.middle_of(:top)), edit brush)
  expect brush.passengers() == [Kind.blue]

  var other = aged(:marigold, 0)
  other.tend(:brush, :all_over, edit brush)
  expect other.rind.patches.count(patch => patch.life.of(:blue) > 0) == 5 * cube.spots_on_face
}

test "brushing all over picks up dormant mites, and leaves them only on the patches after theirs" {
  var cheese = Cheese(:blanche, 5), brush = Brush.clean()
  cheese.rind.patches[500].life.set(:mites, 5)
  cheese.tend(:brush, :all_over, edit brush)
  expect brush.passengers() == [Kind.mites]
  for index in 0..spot_count {
    expect (cheese.amount(:mites, index) > 0) == (index >= 500 and spot_at(index).face != :bottom)
  }
}
