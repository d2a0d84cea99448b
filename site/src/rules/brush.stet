// The brush, which remembers every kind that it touches until it's rinsed.
import ./kinds { Kind, Level, Life, level }
import ./tools { Strength }

// Other files can't write `load`, so nothing gets onto the bristles except by `sweep`.
pub type Brush { pub readonly load: Life }

pub fn Brush.clean() -> Brush {
  claim every kind: Kind { not result.carries(kind) }

  Brush { load: Life {} }
}

pub fn Brush.carries(self, kind: Kind) -> Bool { @load.of(kind) > 0 }

pub fn Brush.passengers(self) -> List<Kind> { Kind.all.filter(kind => @carries(kind)) }

// Brushes one patch. That thins out what's thick there, and leaves a little of each passenger.
pub fn Brush.sweep(edit self, edit life: Life, strength: Strength) {
  require strength > 0

  // It now carries just what it carried before, and what it has touched here.
  claim every kind: Kind {
    @carries(kind) == (old @carries(kind) or old life.of(kind) > 0)
  }

  // It leaves only its passengers, and some of each.
  claim every kind: Kind {
    if life.of(kind) > old life.of(kind) { old @carries(kind) }
  }

  claim every kind: Kind {
    if old @carries(kind) { life.of(kind) > 0 }
  }

  (found, carried) = (copy life, copy @load)
  for kind in Kind.all {
    life.set(kind, brushed(found.of(kind), sown(kind, carried.of(kind)), strength))
    @load.set(kind, max(carried.of(kind), found.of(kind)))
  }
}

// The most of a passenger that the brush leaves on a patch. Mites mostly cling to the bristles.
fn sown(kind: Kind, carried: Level) -> Level {
  carried.ceil_div(if kind == :mites { 12 } else { 3 })
}

// Each pass brings what's found on a patch nearer to the target.
fn brushed(found: Level, target: Level, strength: Strength) -> Level {
  claim if target == 0 { result <= found } else { result > 0 }

  if found >= target { return level(max(target, found - found * strength / 200)) }
  level(min(target, found + 1 + target * strength / 60))
}
