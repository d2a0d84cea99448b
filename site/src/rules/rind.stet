// The whole skin of a cheese, and how life spreads over it.
import ./cube { Heading, Spot, SpotIndex, are_touching, spot_at, spot_count, spots_across }
import ./kinds { Kind, Level, Life, full, level }
import ./luck
import ./patch { Patch, Surroundings, can_grow, damp, foothold, has_room, is_unhindered, thriving }
import ./places { Place }
import ./pose { Pose, neighbors_survive_turning }

// It has a patch for each spot, by the spot's index.
pub data Rind { patches: List<Patch> } where patches.size == spot_count

pub fn Rind.at(self, spot: Spot) -> read Patch { @patches[spot.index()] }

pub fn Rind.amount(self, kind: Kind, spot: Spot) -> Level { @at(spot).life.of(kind) }

// The rind after half a day.
pub fn Rind.later(self, pose: Pose, place: Place, seed: u32) -> Rind {
  claim every index in 0..spot_count {
    result.patches[index] == @patches[index].later(@surroundings(index, pose, place, seed))
  }

  Rind {
    patches: List.filled_by(
      spot_count,
      index => @patches[index].later(@surroundings(index, pose, place, seed)),
    ),
  }
}

// A patch's moisture after two half days, of which the first has this seed. It grows just the one
// patch, since the afternoon's neighbors and luck come too late to change its moisture.
pub fn Rind.moisture_in_a_day(
  self,
  index: SpotIndex,
  pose: Pose,
  place: Place,
  seed: u32,
) -> Level {
  around = @surroundings(index, pose, place, seed)
  @patches[index].later(around).later(around).climate.moisture
}

// So it's exact, whatever the afternoon's seed.
pub proof fn one_patch_tells_tomorrow(
  rind: Rind,
  index: SpotIndex,
  pose: Pose,
  place: Place,
  morning: u32,
  afternoon: u32,
) {
  claim rind.moisture_in_a_day(index, pose, place, morning)
    == rind
      .later(pose, place, morning)
      .later(pose, place, afternoon).patches[index].climate.moisture
}

fn Rind.surroundings(self, index: SpotIndex, pose: Pose, place: Place, seed: u32) -> Surroundings {
  spot = spot_at(index)
  Surroundings {
    nearby: @life_beside(spot),
    has_air: spot.face != pose.underside(),
    place,
    height: level((pose.position_of(spot).y + spots_across) * full / (2 * spots_across)),
    luck: luck.draw(seed, index),
  }
}

// The average of the four patches that touch a spot, rounded up.
fn Rind.life_beside(self, spot: Spot) -> Life {
  claim every kind: Kind {
    result.of(kind)
      == (
        @amount(kind, spot.step(:north)) + @amount(kind, spot.step(:south))
          + @amount(kind, spot.step(:east)) + @amount(kind, spot.step(:west)) + 3
      ) / 4
  }

  north = @at(spot.step(:north)).life
  south = @at(spot.step(:south)).life
  east = @at(spot.step(:east)).life
  west = @at(spot.step(:west)).life
  var average = Life {}
  for kind in Kind.all {
    average.set(kind, (north.of(kind) + south.of(kind) + east.of(kind) + west.of(kind) + 3) / 4)
  }

  average
}

// Averages each spot's level with those of the four that touch it.
pub fn blurred(levels: [Level]) -> List<Level> {
  List.filled_by(spot_count, index => {
    beside = Heading.all.sum(heading => levels[spot_at(index).step(heading).index()])
    level((levels[index] + beside + 2) / 5)
  })
}

// Growth never jumps. However the cheese lies, a newcomer is yeast from the air, a spore that was
// already there, or has come from a patch that touches this one in the cellar.
pub proof fn growth_never_jumps(
  rind: Rind,
  pose: Pose,
  place: Place,
  seed: u32,
  spot: Spot,
  kind: Kind,
) {
  require rind.amount(kind, spot) == 0 and rind.later(pose, place, seed).amount(kind, spot) > 0
  claim kind == :yeast or rind.at(spot).spore == kind or any other: Spot {
    are_touching(pose.position_of(spot), pose.position_of(other)) and rind.amount(kind, other) > 0
  }

  prove rind.later(pose, place, seed).amount(kind, spot)
    == rind.at(spot).next_amount(kind, rind.surroundings(spot.index(), pose, place, seed))

  neighbors_survive_turning(pose, spot, spot.step(:north))
  neighbors_survive_turning(pose, spot, spot.step(:east))
  neighbors_survive_turning(pose, spot, spot.step(:south))
  neighbors_survive_turning(pose, spot, spot.step(:west))
}

// No edge stops growth. However the cheese lies, a thriving kind takes hold on each patch that
// touches it in the cellar, suits it and has room.
pub proof fn growth_crosses_every_border(
  rind: Rind,
  pose: Pose,
  place: Place,
  seed: u32,
  from: Spot,
  to: Spot,
  kind: Kind,
) {
  require are_touching(pose.position_of(to), pose.position_of(from))
  require rind.amount(kind, from) >= thriving and has_room(kind, rind.at(to).life)
  require can_grow(kind, rind.at(to).climate, to.face != pose.underside())
  claim rind.later(pose, place, seed).amount(kind, to) > 0

  neighbors_survive_turning(pose, to, from)
}

// An edge is like any other border. For every kind, and however crowded a patch is, what it feels
// of its neighbors is the average of the four that touch it in the cellar.
pub proof fn each_neighbor_counts_alike(
  rind: Rind,
  pose: Pose,
  place: Place,
  seed: u32,
  spot: Spot,
  others: [Spot; 4],
  kind: Kind,
) {
  require every i in 0..4 {
    are_touching(pose.position_of(spot), pose.position_of(others[i]))
  }

  require every i in 0..4 {
    every j in 0..i { others[i] != others[j] }
  }

  spec around = rind.surroundings(spot.index(), pose, place, seed)
  claim rind.later(pose, place, seed).at(spot) == rind.at(spot).later(around)
  claim around.nearby.of(kind)
    == (
      rind.amount(kind, others[0]) + rind.amount(kind, others[1]) + rind.amount(kind, others[2])
        + rind.amount(kind, others[3]) + 3
    ) / 4

  neighbors_survive_turning(pose, spot, others[0])
  neighbors_survive_turning(pose, spot, others[1])
  neighbors_survive_turning(pose, spot, others[2])
  neighbors_survive_turning(pose, spot, others[3])
}

// A kind gains only where that patch's own moisture, salt and acidity suit it, and dwindles
// everywhere else. Against the board it's damp, and all but yeast dwindle.
pub proof fn each_patch_decides(
  rind: Rind,
  pose: Pose,
  place: Place,
  seed: u32,
  spot: Spot,
  kind: Kind,
) {
  spec after = rind.later(pose, place, seed)
  spec is_on_board = pose.position_of(spot).y == -spots_across
  claim if not can_grow(kind, rind.at(spot).climate, not is_on_board) {
    after.amount(kind, spot) < rind.amount(kind, spot) or after.amount(kind, spot) == 0
  }

  // Where it's suited it never dies out, and from a foothold it gains if nothing hinders it.
  spec (was, now) = (rind.amount(kind, spot), after.amount(kind, spot))
  claim if can_grow(kind, rind.at(spot).climate, not is_on_board) and was > 0 {
    now > 0
      and if was >= foothold and is_unhindered(kind, rind.at(spot).life) {
        now > was or now == full
      }
  }

  claim if is_on_board { after.at(spot).climate.moisture >= damp }
}
