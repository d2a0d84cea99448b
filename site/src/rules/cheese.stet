// One cheese: its rind, its paste, where it's kept and how it lies.
import ./brush { Brush }
import ./cube { Face, Spot, SpotIndex, middle_of, spot_at, spot_count }
import ./kinds { Kind, Level }
import ./luck
import ./paste { Care, Layer, Paste, Ring, last_day, thinnest }
import ./patch { Patch, damp }
import ./places { Place }
import ./pose { Pose }
import ./recipes { Recipe }
import ./rind { Rind }
import ./tools { Reach, Strength, Tool, covers, is_salted, is_washed }

// `care` is what has been done to each patch in this visit.
pub data Cheese {
  recipe: Recipe,
  seed: u32,
  rind: Rind,
  care: List<Care>,
  paste: Paste,
  pose: Pose = Pose {},
  place: Place = :open_shelf,
  is_cut: Bool = false,
} where care.size == spot_count

pub fn Cheese.new(recipe: Recipe, seed: u32) -> Cheese {
  Cheese {
    recipe,
    seed,
    rind: recipe.fresh_rind(seed),
    care: List.filled(spot_count, Care {}),
    paste: Paste.fresh(),
  }
}

// In days.
pub fn Cheese.age(self) -> Int { @paste.rings.size }

// How long the face that's against the board has been there.
pub fn Cheese.days_unturned(self) -> Int {
  underside = middle_of(@pose.underside()).index()
  last_in_air = @paste.rings.find_last_where(ring => not ring.layers[underside].was_on_board)
  @age() - 1 - (last_in_air else -1)
}

// Whether a move would take her there, given room.
pub fn Cheese.could_go_to(self, place: Place) -> Bool { not @is_cut and @place != place }

pub fn Cheese.amount(self, kind: Kind, index: SpotIndex) -> Level {
  @rind.patches[index].life.of(kind)
}

// The rings that a slice shows, by day. The painter and the core sample both read them from here.
// Today's care has had no time to ripen, so if there's any, it gets the thinnest of rings.
pub fn Cheese.rings_shown(self) -> List<Ring> {
  claim result.size == @age() + if every care in @care { care == Care {} } { 0 } else { 1 }
  claim every day in 0..@age() { result[day] == @paste.rings[day] }
  claim if result.size > @age() {
    every index in 0..spot_count { result[@age()].layers[index].care == @care[index] }
  }

  if @care.all(care => care == Care {}) { return @paste.rings }
  layers = List.filled_by(spot_count, index => Layer {
    ruler: @rind.patches[index].life.ruler(),
    care: @care[index],
    was_on_board: spot_at(index).face == @pose.underside(),
    thickness: thinnest,
  })

  @paste.rings + [Ring { layers, place: @place }]
}

// The luck of today's morning, which is half 0, or of its afternoon.
pub fn Cheese.luck_of(self, half: Int) -> u32 {
  luck.branch(luck.branch(@seed, 100 + @age()), half)
}

// The rind halfway through the day that's to come.
pub spec fn at_noon(cheese: Cheese) -> Rind {
  cheese.rind.later(cheese.pose, cheese.place, cheese.luck_of(0))
}

pub fn Cheese.pass_day(edit self) {
  require @age() < last_day
  claim @age() == old @age() + 1
  claim identical(self, Cheese { ..old self, rind: @rind, care: @care, paste: @paste })

  // A day is two rounds of growth, with the cheese lying as and where it does now.
  claim @rind == at_noon(old self).later(@pose, @place, old @luck_of(1))

  claim every day in 0..old @age() { @paste.rings[day] == old @paste.rings[day] }
  claim @paste.rings[old @age()].place == @place
  claim every index in 0..spot_count {
    layer = @paste.rings[old @age()].layers[index]
    layer.care == old @care[index]
      and layer.ruler == @rind.patches[index].life.ruler()
      and layer.was_on_board == (spot_at(index).face == @pose.underside())
  }

  claim every care in @care { care == Care {} }

  // The face against the board is damp, and nothing that needs air has gained on it.
  claim every index in 0..spot_count {
    if spot_at(index).face == @pose.underside() {
      @rind.patches[index].climate.moisture >= damp and every kind: Kind {
        kind == :yeast or @amount(kind, index) <= old @amount(kind, index)
      }
    }
  }

  @rind = @rind.later(@pose, @place, @luck_of(0)).later(@pose, @place, @luck_of(1))
  @paste.ripen(@rind, @care, @pose.underside(), @place)
  @care = List.filled(spot_count, Care {})
}

// What `pass_day` leaves, for a claim to name.
pub spec fn a_day_older(cheese: Cheese) -> Cheese {
  require cheese.age() < last_day

  var older = cheese
  older.pass_day()
  older
}

pub spec fn is_reached(cheese: Cheese, reach: Reach, index: SpotIndex) -> Bool {
  spot_at(index).face != cheese.pose.underside() and covers(reach, spot_at(index))
}

// Whether a patch shows that the tool was used on it. The brush leaves its climate alone.
pub spec fn is_treated(before: Patch, after: Patch, tool: Tool, brush: Brush) -> Bool {
  match tool {
    :salt => is_salted(before, after)
    :cloth => is_washed(before, after)
    :brush => after == Patch { ..before, life: after.life } and every kind: Kind {
      if brush.carries(kind) { after.life.of(kind) > 0 }
    }
  }
}

pub fn Cheese.tend(edit self, tool: Tool, reach: Reach, edit brush: Brush) {
  claim identical(self, Cheese { ..old self, rind: @rind, care: @care })
  claim every index in 0..spot_count {
    is_reached(old self, reach, index) or @rind.patches[index] == old @rind.patches[index]
  }

  // Each patch remembers just the tools that have reached it.
  claim every index in 0..spot_count {
    (before, after) = (old @care[index], @care[index])
    is_used = is_reached(old self, reach, index)
    after.was_salted == (before.was_salted or (is_used and tool == :salt))
      and after.was_washed == (before.was_washed or (is_used and tool == :cloth))
      and after.was_brushed == (before.was_brushed or (is_used and tool == :brush))
  }

  // The brush picks up only what lives on the patches that it reaches.
  claim every kind: Kind {
    if brush.carries(kind) and not old brush.carries(kind) {
      tool == :brush and any index in 0..spot_count {
        is_reached(old self, reach, index) and old @amount(kind, index) > 0
      }
    }
  }

  // No tool adds a resident, except that the brush leaves its passengers.
  claim every index in 0..spot_count {
    every kind: Kind {
      if @amount(kind, index) > old @amount(kind, index) { tool == :brush and brush.carries(kind) }
    }
  }

  // Each patch that's reached is salted, or washed, or left with some of every passenger.
  claim every index in 0..spot_count {
    if is_reached(old self, reach, index) {
      is_treated(old @rind.patches[index], @rind.patches[index], tool, old brush)
    }
  }

  // The brush loses no passenger, and picks up every kind on every patch that it reaches.
  claim if tool != :brush { brush == old brush }
  claim every kind: Kind {
    if old brush.carries(kind) { brush.carries(kind) }
  }

  claim every index in 0..spot_count {
    every kind: Kind {
      if tool == :brush and is_reached(old self, reach, index) and old @amount(kind, index) > 0 {
        brush.carries(kind)
      }
    }
  }

  for index in 0..spot_count {
    strength = reach.strength_at(spot_at(index), @pose.underside())
    if strength == 0 { continue }
    @care[index].note(tool)
    edit patch = @rind.patches[index]

    // No patch is reached twice. These steps keep the proof's search short.
    prove patch == old @rind.patches[index]
    spec untouched = patch
    match tool {
      :salt => tools.salt(edit patch, strength)
      :cloth => tools.wash(edit patch, strength)
      :brush => brush.sweep(edit patch.life, strength)
    }

    prove is_treated(untouched, patch, tool, old brush) by { cases tool }
  }
}

// What `tend` leaves, for a claim to name.
pub spec fn tended(cheese: Cheese, tool: Tool, reach: Reach, brush: Brush) -> (Cheese, Brush) {
  var changed = cheese, used = brush
  changed.tend(tool, reach, edit used)
  (changed, used)
}
