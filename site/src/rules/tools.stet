// What a visitor can do to a rind, and how far each touch reaches.
import json { Json }
import ./cube { Face, Spot, opposite, spots_across }
import ./kinds { Kind, full, level }
import ./patch { Patch }

pub type Tool = salt | cloth | brush
pub Tool is Json

// How hard a tool bears on a patch, as a percentage of one thorough pass.
pub type Strength = Int where 0 <= it <= 100

pub type Reach = around(Spot) | all_over
pub Reach is Json

// A dab covers what an ant could walk to in three patches, with at most two in any one direction.
// This goes by positions in space alone, so it can judge `strength_at`.
pub spec fn covers(reach: Reach, spot: Spot) -> Bool {
  :around(target) = reach else return true
  (a, b) = (spot.center(), target.center())
  (x, y, z) = ((a.x - b.x).abs(), (a.y - b.y).abs(), (a.z - b.z).abs())
  x + y + z <= 6 and x <= 4 and y <= 4 and z <= 4
}

// A dab reaches two patches each way, and wraps over edges. Nothing reaches under the cheese.
pub fn Reach.strength_at(self, spot: Spot, underside: Face) -> Strength {
  claim (result > 0) == (spot.face != underside and covers(self, spot))
  claim if spot.face == underside { result == 0 }
  claim if spot.face != underside and (self == :all_over or self == :around(spot)) { result > 0 }

  if spot.face == underside { return 0 }
  :around(target) = self else return 100
  (a, b) = (spot.center(), target.center())
  prove (a.x + a.y + a.z).floor_mod(2) == 1 and (b.x + b.y + b.z).floor_mod(2) == 1
  proof round_is_a_short_walk(a.x - b.x, a.y - b.y, a.z - b.z)
  match (a.x - b.x).pow(2) + (a.y - b.y).pow(2) + (a.z - b.z).pow(2) {
    0..=4 => 40
    5..=10 => 28
    11..=20 => 12
    else => 0
  }
}

type Offset = Int where -2 * spots_across <= it <= 2 * spots_across

// Every walk between two spots is an even number of half spots.
proof fn round_is_a_short_walk(x: Offset, y: Offset, z: Offset) {
  require (x + y + z).floor_mod(2) == 0
  claim (x.pow(2) + y.pow(2) + z.pow(2) <= 20)
    == (x.abs() + y.abs() + z.abs() <= 6 and x.abs() <= 4 and y.abs() <= 4 and z.abs() <= 4)

  if x.abs() <= 4 and y.abs() <= 4 and z.abs() <= 4 {
    prove (x.pow(2) + y.pow(2) + z.pow(2) <= 20) == (x.abs() + y.abs() + z.abs() <= 6) by {
      cases x
    }
  }
}

// A dab never reaches the far face. It reaches one beside its own only from the two rows along
// their shared edge, and only the two rows beyond it.
pub proof fn a_dab_stays_near(target: Spot, spot: Spot, underside: Face) {
  require Reach.around(target).strength_at(spot, underside) > 0
  claim spot.face != opposite(target.face)
  claim if spot.face == target.face {
    (spot.row - target.row).abs() <= 2 and (spot.column - target.column).abs() <= 2
  } else {
    is_by_edge(target, spot.face) and is_by_edge(spot, target.face)
  }
}

spec fn is_by_edge(spot: Spot, face: Face) -> Bool { spot.center().toward(face) > spots_across - 4 }

// It's saltier and drier, as far as the scales go, and otherwise the same.
pub spec fn is_salted(before: Patch, after: Patch) -> Bool {
  (was, now) = (before.climate, after.climate)
  after == Patch { ..before, climate: now }
    and now.acidity == was.acidity
    and (now.salt > was.salt or now.salt == full)
    and (now.moisture < was.moisture or now.moisture == 0)
}

// Dry salt draws water out of the rind.
pub fn salt(edit patch: Patch, strength: Strength) {
  claim patch.life == old patch.life
  claim if strength > 0 { is_salted(old patch, patch) }

  patch.climate.salt = level(patch.climate.salt + strength * 2)
  patch.climate.moisture = level(patch.climate.moisture - strength)
}

const brine = 480

// It's wetter, its salt is no further from the brine's, and it has fewer of any molds and mites.
pub spec fn is_washed(before: Patch, after: Patch) -> Bool {
  (was, now) = (before.climate, after.climate)
  after == Patch { ..before, climate: now, life: after.life }
    and now.acidity == was.acidity
    and min(was.salt, brine) <= now.salt <= max(was.salt, brine)
    and (now.moisture > was.moisture or now.moisture == full)
    and every kind: Kind {
      (had, has) = (before.life.of(kind), after.life.of(kind))
      if kind is :yeast | :orange or had == 0 { has == had } else { has < had }
    }
}

// A cloth wrung out in brine wets the rind, brings its salt toward the brine's, and wipes away
// molds and mites. It's always a clean one, so it carries nothing.
pub fn wash(edit patch: Patch, strength: Strength) {
  claim every kind: Kind { patch.life.of(kind) <= old patch.life.of(kind) }
  claim if strength > 0 { is_washed(old patch, patch) }

  patch.climate.moisture = level(patch.climate.moisture + strength * 5 / 2)
  patch.climate.salt = level(patch.climate.salt + (brine - patch.climate.salt) * strength / 200)
  for kind in [Kind.white, :blue, :fur, :mites] {
    patch.life.set(kind, patch.life.of(kind) * (150 - strength) / 150)
  }
}
