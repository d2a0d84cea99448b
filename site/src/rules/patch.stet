// One patch of rind, and what half a day does to it.
import ./kinds { Climate, Kind, Level, Life, full, is_suited, level }
import ./places { Place }

// The face against the board is never drier than this.
pub const damp = 800

// A fresh curd is this sour, and an idle rind drifts back to it.
pub const curd_acidity = 900

// A neighbor with this much of a kind always sends some over. With luck, less will do.
pub const thriving = 640

// With less than this of a kind, a half day's gain may round down to nothing.
pub const foothold = 100

// A dormant `spore` wakes whenever the patch suits it. `grain` is a lasting unevenness of the curd,
// by which some patches hold more water than others.
pub data Patch { climate: Climate, life: Life = Life {}, spore: Kind? = none, grain: Level = 500 }

// What a patch can feel of the world. `nearby` has the average of each kind on the four patches
// that touch it, and `height` is how far it is above the board.
pub data Surroundings { nearby: Life, has_air: Bool, place: Place, height: Level, luck: Level }

pub spec fn can_grow(kind: Kind, climate: Climate, has_air: Bool) -> Bool {
  is_suited(kind, climate) and (has_air or kind == :yeast)
}

// Whether there's a place for more of a kind. Mites need mold to spare, and the others open rind.
pub spec fn has_room(kind: Kind, life: Life) -> Bool {
  match kind {
    :mites => life.molds() >= life.of(:mites) + 180
    :yeast => life.cover() + life.of(:yeast) <= 680
    else => life.cover() <= 680
  }
}

pub spec fn is_unhindered(kind: Kind, life: Life) -> Bool {
  has_room(kind, life) and not (kind.is_mold() and life.of(:mites) > 0)
}

// The moisture after half a day off the board, by each place's own rule. The open shelf's is the
// one that every cellar grew by before there were others.
spec fn aired(patch: Patch, around: Surroundings) -> Int {
  now = patch.climate.moisture
  resting = 330 + patch.grain * 3 / 10 + max(0, 250 - around.height) + patch.life.of(:orange) / 12
  drift = match around.place {
    :open_shelf => (resting - now) / 20
    :drying_room => (resting - 100 - now) / 5
    :damp_box => (resting + 250 - now) / 20
  }

  now + drift - max(0, now - 800) / 3
}

pub fn Patch.later(self, around: Surroundings) -> Patch {
  claim every kind: Kind { result.life.of(kind) == @next_amount(kind, around) }
  claim if not around.has_air { result.climate.moisture >= damp }
  claim if around.has_air { result.climate.moisture == aired(self, around) }
  claim result.climate == @next_climate(around)
  claim result.spore == @spore and result.grain == @grain

  var life = Life {}
  for index, kind in Kind.all {
    invariant every done: Kind {
      if Int(done) < index { life.of(done) == @next_amount(done, around) }
    }

    life.set(kind, @next_amount(kind, around))
  }

  Patch { ..self, life, climate: @next_climate(around) }
}

// A place changes nothing but the moisture, and on the board not even that.
pub proof fn a_place_is_only_its_air(patch: Patch, around: Surroundings, place: Place) {
  spec (here, there) = (patch.later(around), patch.later(Surroundings { ..around, place }))
  claim every kind: Kind { here.life.of(kind) == there.life.of(kind) }
  claim here.climate.salt == there.climate.salt and here.climate.acidity == there.climate.acidity
  claim around.has_air or here.climate.moisture == there.climate.moisture
}

fn Patch.next_climate(self, around: Surroundings) -> Climate {
  // Only life in the open air sweetens a rind.
  claim if not around.has_air or @life == Life {} {
    result.acidity >= min(@climate.acidity, curd_acidity)
  }

  sweetening = if around.has_air { (9 * @life.of(:yeast) + 3 * @life.cover()) / 100 } else { 0 }
  souring = (curd_acidity - @climate.acidity) / if around.has_air { 22 } else { 60 }
  Climate {
    moisture: @next_moisture(around),
    salt: @climate.salt - @climate.salt / 120,
    acidity: level(@climate.acidity + souring - sweetening),
  }
}

fn Patch.next_moisture(self, around: Surroundings) -> Level {
  now = @climate.moisture
  if not around.has_air { return max(damp, now + (full - now) / 4) }

  // The board wets the foot of each side, and a smear keeps its own patch moist.
  settled = 330 + @grain * 3 / 10 + max(0, 250 - around.height) + @life.of(:orange) / 12
  dripping = max(0, now - damp) / 3
  level(now + (settled + around.place.dampness - now) / around.place.slowness - dripping)
}

pub fn Patch.next_amount(self, kind: Kind, around: Surroundings) -> Level {
  spec before = @life.of(kind)
  spec is_welcome = can_grow(kind, @climate, around.has_air)

  // Where a patch doesn't suit a kind, it dwindles until it's gone.
  claim if not is_welcome { result < before or result == 0 }

  // Nothing comes from nowhere, though yeast settles from the air.
  claim if before == 0 and result > 0 {
    around.nearby.of(kind) > 0 or @spore == kind or (kind == :yeast and around.has_air)
  }

  // A thriving neighbor always spreads to a patch that suits it and has room.
  claim if is_welcome and has_room(kind, @life) and around.nearby.of(kind) >= thriving / 4 {
    result > 0
  }

  // Once it has a foothold on such a patch, a kind gains, unless mites are grazing on it.
  claim if is_welcome and is_unhindered(kind, @life) and before >= foothold {
    result > before or result == full
  }

  // Nothing dies out on a patch that suits it, however crowded or grazed it is.
  claim if is_welcome and before > 0 { result > 0 }

  amount = @life.of(kind)
  if kind.needs_air() and not around.has_air { return dwindled(amount, hardship: 120) }
  comfort = kind.comfort(@climate)
  if comfort < 0 { return dwindled(amount, hardship: -comfort) }

  room = @room_for(kind, comfort).clamp(-300, full)
  founders = amount + if room > 0 { @arrivals(kind, around) } else { 0 }
  eaten = if kind.is_mold() { amount * @life.of(:mites) / 2200 } else { 0 }
  level(amount + founders * room * kind.vigor / (100 * full) - eaten)
}

fn dwindled(amount: Level, hardship: Int = 0) -> Level {
  claim result < amount or result == 0

  level(amount - 2 - amount * (20 + hardship.clamp(0, 300) / 2) / full)
}

// The kind that a patch suits best can fill the most of it, and so slowly crowds out its rivals.
fn Patch.room_for(self, kind: Kind, comfort: Int) -> Int {
  capacity = 700 + 2 * min(comfort, 150)
  match kind {
    :yeast => capacity - @life.of(:yeast) - @life.cover() * 3 / 4
    :mites => @life.grazing() - @life.of(:mites)
    else => capacity - @life.cover()
  }
}

fn Patch.arrivals(self, kind: Kind, around: Surroundings) -> Int {
  nearby = around.nearby.of(kind)
  spreading = if nearby >= 30 + around.luck * (thriving / 4 - 30) / full {
    nearby * 3 / 4
  } else {
    0
  }

  is_settling = kind == :yeast and around.has_air and around.luck < 90
  spreading + if is_settling or @spore == kind { 150 } else { 0 }
}
