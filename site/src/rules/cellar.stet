// The shelf of cheeses and the one brush. Everything that changes them is a Deed.
import json { Json }
import ./brush { Brush }
import ./cheese { Cheese, a_day_older, is_reached, tended }
import ./cube { spot_count }
import ./kinds { Kind }
import ./luck
import ./paste { Care, last_day }
import ./places { Place }
import ./pose { Pose, Turn }
import ./recipes { Recipe }
import ./tools { Reach, Tool }

pub type Deed =
  | turn(Recipe, Turn)
  | tend(Recipe, Tool, Reach)
  | cut(Recipe)
  | rinse_brush
  | wait_a_day
  | move(Recipe, Place)
  | keep_turned(Recipe, Bool)

pub Deed is Json

// A seed and its deeds, from which a cellar grows again exactly as it was. What's stored is a
// history.Save, which has these two fields and the stamps that windows share it by.
pub data Logbook { seed: u32, deeds: List<Deed> = [] }
pub Logbook is Json

// A cheese that's kept turned is tipped once one face has had this many days in a row on the board.
const days_between_tips = 3

// `switches` has each cheese's "Keep her turned", by her berth.
pub type Cellar {
  pub readonly day: Int,
  pub readonly cheeses: List<Cheese>,
  pub readonly brush: Brush,
  switches: [Bool; 4],
} where cheeses.size == 4
  // A whole cheese has a layer for every day that it has been here.
  claim 0 <= @day <= last_day
  claim every cheese in @cheeses { cheese.is_cut or cheese.age() == @day }
  claim every berth, cheese in @cheeses { Int(cheese.recipe) == berth }
  // No place ever holds more uncut cheeses than it has room for.
  claim every place: Place { kept_in(@cheeses, place) <= place.capacity }

// A cut cheese takes up no space.
spec fn kept_in(cheeses: [Cheese], place: Place) -> Int {
  cheeses.count(cheese => cheese.place == place and not cheese.is_cut)
}

pub fn Cellar.new(seed: u32) -> Cellar {
  claim every kind: Kind { not result.brush.carries(kind) }
  claim every recipe: Recipe { not result.keeps_turned(recipe) }
  claim result.day == 0 and every cheese in result.cheeses {
    not cheese.is_cut
      and cheese.place == :open_shelf
      and every care in cheese.care { care == Care {} }
  }

  cheeses = List.filled_by(4, berth => Cheese(Recipe.all[berth], luck.branch(seed, berth)))
  Cellar { day: 0, cheeses, brush: Brush.clean(), switches: [false; 4] }
}

// A new cellar, after each of these deeds in turn.
pub spec fn grown(seed: u32, deeds: [Deed]) -> Cellar {
  last = deeds.last() else return Cellar(seed)
  applied(grown(seed, deeds[..deeds.size - 1]), last)
}

pub fn Logbook.replay(self) -> Cellar {
  claim result == grown(@seed, @deeds)

  var cellar = Cellar(@seed)
  for at, deed in @deeds {
    // So far, it's the cellar that the earlier deeds grow.
    invariant cellar == grown(@seed, @deeds[..at])

    cellar.apply(deed)
  }

  cellar
}

// What has been added to an earlier copy, or none if the two have gone separate ways.
pub fn Logbook.deeds_since(self, earlier: Logbook) -> List<Deed>? {
  claim if result is some(news) { @seed == earlier.seed and @deeds == earlier.deeds + news }

  known = earlier.deeds.size
  if @seed != earlier.seed or @deeds.size < known or @deeds[..known] != earlier.deeds {
    return none
  }

  @deeds[known..]
}

pub fn Cellar.cheese(self, recipe: Recipe) -> read Cheese {
  claim result.recipe == recipe

  @cheeses[Int(recipe)]
}

pub fn Cellar.keeps_turned(self, recipe: Recipe) -> Bool { @switches[Int(recipe)] }

// Whether the cellar would tip her, if the day were to pass now.
pub fn Cellar.owes_a_tip(self, recipe: Recipe) -> Bool {
  cheese = @cheese(recipe)
  @keeps_turned(recipe) and not cheese.is_cut and cheese.days_unturned() >= days_between_tips
}

// How she would lie for the day, if it were to pass now.
pub fn Cellar.pose_for_the_day(self, recipe: Recipe) -> Pose {
  pose = @cheese(recipe).pose
  if @owes_a_tip(recipe) { pose.after(:tip) } else { pose }
}

// The cheese as the day would find her, after any tip that she's owed.
pub spec fn readied(cellar: Cellar, recipe: Recipe) -> Cheese {
  Cheese { ..cellar.cheese(recipe), pose: cellar.pose_for_the_day(recipe) }
}

pub fn Cellar.is_full(self, place: Place) -> Bool {
  claim result == (kept_in(@cheeses, place) >= place.capacity)

  // With a loop or `count` here, the prover can't show that every deed returns, as `grown` needs.
  @space_taken(:blanche, place)
      + @space_taken(:marigold, place)
      + @space_taken(:indigo, place)
      + @space_taken(:foundling, place)
    >= place.capacity
}

fn Cellar.space_taken(self, recipe: Recipe, place: Place) -> Int {
  cheese = @cheese(recipe)
  if cheese.place == place and not cheese.is_cut { 1 } else { 0 }
}

pub fn Cellar.allows(self, deed: Deed) -> Bool {
  match deed {
    :turn(recipe, _) | :tend(recipe, _, _) | :cut(recipe) | :keep_turned(recipe, _) =>
      not @cheese(recipe).is_cut
    :move(recipe, place) => @cheese(recipe).could_go_to(place) and not @is_full(place)
    :rinse_brush => true
    :wait_a_day => @day < last_day and @cheeses.any(cheese => not cheese.is_cut)
  }
}

// Whether this deed would put the brush on a patch where that kind lives.
pub spec fn brushes_against(cellar: Cellar, deed: Deed, kind: Kind) -> Bool {
  :tend(recipe, :brush, reach) = deed else return false
  cheese = cellar.cheese(recipe)
  any index in 0..spot_count {
    is_reached(cheese, reach, index) and cheese.amount(kind, index) > 0
  }
}

// What a deed has to make of one cheese. Only a wait changes one that it doesn't name.
pub spec fn cheese_after(cellar: Cellar, deed: Deed, cheese: Cheese) -> Cheese {
  if cheese.is_cut { return cheese }
  match deed {
    :turn(named, turn) if named == cheese.recipe => Cheese {
      ..cheese,
      pose: cheese.pose.after(turn),
    }
    :tend(named, tool, reach) if named == cheese.recipe =>
      tended(cheese, tool, reach, cellar.brush).0
    :cut(named) if named == cheese.recipe => Cheese { ..cheese, is_cut: true }
    :move(named, place) if named == cheese.recipe and not cellar.is_full(place) => Cheese {
      ..cheese,
      place,
    }
    :wait_a_day if cheese.age() < last_day => a_day_older(readied(cellar, cheese.recipe))
    else => cheese
  }
}

// What a deed has to make of the brush.
pub spec fn brush_after(cellar: Cellar, deed: Deed) -> Brush {
  match deed {
    :rinse_brush => Brush.clean()
    :tend(named, :brush, reach) if not cellar.cheese(named).is_cut =>
      tended(cellar.cheese(named), :brush, reach, cellar.brush).1
    else => cellar.brush
  }
}

// A deed that isn't allowed does nothing.
pub fn Cellar.apply(edit self, deed: Deed) {
  // Each deed does all of its own work, and nothing else.
  claim every berth, before in old @cheeses {
    @cheeses[berth] == cheese_after(old self, deed, before)
  }

  claim @brush == brush_after(old self, deed)
  claim @day == old @day + if deed == :wait_a_day and old @allows(deed) { 1 } else { 0 }
  claim every recipe: Recipe {
    @keeps_turned(recipe) == match deed {
      :keep_turned(named, is_on) if named == recipe and not old @cheese(recipe).is_cut => is_on
      else => old @keeps_turned(recipe)
    }
  }

  // The brush gains a passenger only by touching it, and a rinse leaves it none.
  claim every kind: Kind {
    if @brush.carries(kind) {
      deed != :rinse_brush and (old @brush.carries(kind) or brushes_against(old self, deed, kind))
    }
  }

  // During a visit, a patch gains a resident only from the brush's passengers.
  claim every berth in 0..4 {
    every index in 0..spot_count {
      every kind: Kind {
        if @cheeses[berth].amount(kind, index) > old @cheeses[berth].amount(kind, index) {
          deed == :wait_a_day or (deed is :tend(_, :brush, _) and @brush.carries(kind))
        }
      }
    }
  }

  // Turning a cheese, or taking it elsewhere, moves nothing on it.
  claim if deed is :turn(_, _) | :move(_, _) {
    every berth in 0..4 { @cheeses[berth].rind == old @cheeses[berth].rind }
  }

  // No layer is ever rewritten, and a cheese that has been cut stays as it is.
  claim every berth, before in old @cheeses {
    @cheeses[berth].age() >= before.age() and every day in 0..before.age() {
      @cheeses[berth].paste.rings[day] == before.paste.rings[day]
    }
  }

  claim every berth, before in old @cheeses {
    if before.is_cut { @cheeses[berth] == before }
  }

  claim if not old @allows(deed) { identical(self, old self) }

  if not @allows(deed) { return }
  match deed {
    :turn(recipe, turn) => @cheeses[Int(recipe)].pose = @cheese(recipe).pose.after(turn)
    :tend(recipe, tool, reach) => @cheeses[Int(recipe)].tend(tool, reach, edit @brush)
    :cut(recipe) => @cheeses[Int(recipe)].is_cut = true
    :move(recipe, place) => @cheeses[Int(recipe)].place = place
    :keep_turned(recipe, is_on) => @switches[Int(recipe)] = is_on
    :rinse_brush => @brush = Brush.clean()
    :wait_a_day => {
      for done, recipe in Recipe.all {
        invariant every berth, before in old @cheeses {
          @cheeses[berth] == if berth < done { readied(old self, before.recipe) } else { before }
        }

        @cheeses[Int(recipe)].pose = @pose_for_the_day(recipe)
      }

      for edit cheese in @cheeses {
        if not cheese.is_cut { cheese.pass_day() }
      }

      @day += 1
    }
  }
}

// What `apply` leaves, for a claim to name.
pub spec fn applied(cellar: Cellar, deed: Deed) -> Cellar {
  var changed = cellar
  changed.apply(deed)
  changed
}
