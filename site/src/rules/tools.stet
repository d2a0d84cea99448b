// What a visitor can do to a rind, and how far each touch reaches.
import json { Json }
import ./cube { Face, Spot }
import ./kinds { Kind, level }
import ./patch { Patch }

pub type Tool = salt | cloth | brush
pub Tool is Json

// How hard a tool bears on a patch, as a percentage of one thorough pass.
pub type Strength = Int where 0 <= it <= 100

pub type Reach = around(Spot) | all_over
pub Reach is Json

// A dab reaches two patches each way, and wraps over edges. Nothing reaches under the cheese.
pub fn Reach.strength_at(self, spot: Spot, underside: Face) -> Strength {
  claim if spot.face == underside { result == 0 }
  claim if spot.face != underside and (self == :all_over or self == :around(spot)) { result > 0 }

  if spot.face == underside { return 0 }
  :around(target) = self else return 100
  (a, b) = (spot.center(), target.center())
  match (a.x - b.x).pow(2) + (a.y - b.y).pow(2) + (a.z - b.z).pow(2) {
    0..=4 => 40
    5..=10 => 28
    11..=20 => 12
    else => 0
  }
}

// Dry salt draws water out of the rind.
pub fn salt(edit patch: Patch, strength: Strength) {
  claim patch.life == old patch.life

  patch.climate.salt = level(patch.climate.salt + strength * 2)
  patch.climate.moisture = level(patch.climate.moisture - strength)
}

const brine = 480

// A cloth wrung out in brine wets the rind, brings its salt toward the brine's, and wipes away
// molds and mites. It's always a clean one, so it carries nothing.
pub fn wash(edit patch: Patch, strength: Strength) {
  claim every kind: Kind { patch.life.of(kind) <= old patch.life.of(kind) }

  patch.climate.moisture = level(patch.climate.moisture + strength * 5 / 2)
  patch.climate.salt = level(patch.climate.salt + (brine - patch.climate.salt) * strength / 200)
  for kind in [Kind.white, :blue, :fur, :mites] {
    patch.life.set(kind, patch.life.of(kind) * (150 - strength) / 150)
  }
}
