const open_air = Surroundings {
  nearby: Life {},
  has_air: true,
  place: :open_shelf,
  height: full,
  luck: 500,
}

fn life_of(residents: [(Kind, Level)]) -> Life {
  var life = Life {}
  for (kind, amount) in residents { life.set(kind, amount) }
  life
}

// Starts the four rivals level on a patch whose climate is held steady, and says which one wins.
fn winner(moisture: Level, salt: Level, acidity: Level) -> Kind? {
  climate = Climate { moisture, salt, acidity }
  var patch = Patch {
    climate,
    life: life_of([(:white, 50), (:orange, 50), (:blue, 50), (:fur, 50)]),
  }

  for _ in 0..60 { patch = Patch { ..patch.later(open_air), climate } }
  patch.life.ruler()
}

test "moisture, salt and acidity decide who takes a patch" {
  expect winner(550, 200, 300) == :white
  expect winner(850, 200, 300) == :fur
  expect winner(850, 550, 300) == :orange
  expect winner(450, 550, 300) == :blue
  expect winner(550, 200, 800) is none
}

test "where two kinds can live, the more comfortable one wins" {
  expect winner(500, 330, 300) == :white
  expect winner(500, 460, 300) == :blue
}

test "yeast sweetens a fresh patch until a white spore can wake" {
  climate = Climate { moisture: 700, salt: 200, acidity: curd_acidity }
  var bare = Patch { climate, spore: :white }
  var yeasty = Patch { ..bare, life: life_of([(:yeast, 100)]) }
  for _ in 0..24 {
    bare = bare.later(open_air)
    yeasty = yeasty.later(open_air)
  }

  expect bare.life == Life {} and bare.climate.acidity == curd_acidity
  expect yeasty.life.ruler() == :white
}

test "mites graze a mold down, and starve without one" {
  climate = Climate { moisture: 450, salt: 200, acidity: 300 }
  grazed = Patch { climate, life: life_of([(:white, 900), (:mites, 400)]) }.later(open_air)
  expect grazed.life.of(:white) < 900 and grazed.life.of(:mites) > 400

  hungry = Patch { climate, life: life_of([(:mites, 400)]) }.later(open_air)
  expect hungry.life.of(:mites) < 400
}

test "mites with no mold lie dormant at half a percent" {
  climate = Climate { moisture: 450, salt: 200, acidity: 300 }
  var patch = Patch { climate, life: life_of([(:mites, 400)]) }
  for _ in 0..84 { patch = Patch { ..patch.later(open_air), climate } }
  expect patch.life.of(:mites) == 5
}

// Its resting moisture on the open shelf is 330 + 300 + 250 + 83, which is the highest there is.
test "each place draws a patch toward its own resting moisture, even one past 100%" {
  climate = Climate { moisture: 800, salt: 400, acidity: 300 }
  patch = Patch { climate, life: life_of([(:orange, full)]), grain: full }
  after = Place.all.map(place => patch.later(Surroundings { ..open_air, place, height: 0 }))
  expect after.map(later => later.climate.moisture) == [808, 812, 820]
}
