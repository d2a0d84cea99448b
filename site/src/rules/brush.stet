// The brush, which remembers every kind that it touches until it's rinsed.
import ./kinds { Kind, Level, Life, level }
import ./tools { Strength }

// Other files can't write `load`, so nothing gets onto the bristles except by `sweep`.
pub type Brush { pub readonly load: Life }

pub fn Brush.clean() -> Brush {
  claim every kind: Kind { not result.carries(kind) }

  Brush { load: Life {} }
}

pub fn Brush.carries(self, kind: Kind) -> Bool { @load.of(kind) > 0 }

pub fn Brush.passengers(self) -> List<Kind> { Kind.all.filter(kind => @carries(kind)) }

// Brushes one patch. That thins out what's thick there, and leaves a little of each passenger.
pub fn Brush.sweep(edit self, edit life: Life, strength: Strength) {
  require strength > 0

  // It now carries just what it carried before, and what it has touched here.
  claim every kind: Kind {
    @carries(kind) == (old @carries(kind) or old life.of(kind) > 0)
  }

  // It leaves only its passengers, and some of each.
  claim every kind: Kind {
    if life.of(kind) > old life.of(kind) { old @carries(kind) }
  }

  claim every kind: Kind {
    if old @carries(kind) { life.of(kind) > 0 }
  }

  for index in 0..6 {
    invariant every other in 0..6 {
      if other < index {
        @load.amounts[other] == max(old @load.amounts[other], old life.amounts[other])
          and life.amounts[other]
            == brushed(old life.amounts[other], old @load.amounts[other], strength)
      } else {
        @load.amounts[other] == old @load.amounts[other]
          and life.amounts[other] == old life.amounts[other]
      }
    }

    (found, carried) = (life.amounts[index], @load.amounts[index])
    life.amounts[index] = brushed(found, carried, strength)
    @load.amounts[index] = max(carried, found)
  }
}

// Each pass brings a patch nearer to a third of what's on the bristles.
fn brushed(found: Level, carried: Level, strength: Strength) -> Level {
  require strength > 0
  claim if carried == 0 { result <= found } else { result > 0 }

  sown = (carried + 2) / 3
  if found >= sown { return level(max(sown, found - found * strength / 200)) }
  level(min(sown, found + 1 + sown * strength / 60))
}
