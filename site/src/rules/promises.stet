// The spec's rules, as a visitor meets them: by what a deed does to the cellar.
import ./cellar { Cellar, Deed, applied, brushes_against, grown, readied }
import ./cheese { Cheese, at_noon, is_reached }
import ./cube { Face, Spot, SpotIndex, are_touching, spots_across }
import ./figures { gauge_figure }
import ./forecast { gauge_tomorrow }
import ./kinds { Kind, full }
import ./paste { Care, last_day }
import ./patch { can_grow, foothold, has_room, is_unhindered, thriving }
import ./places { Place }
import ./recipes { Recipe }
import ./rind { Rind, each_patch_decides, growth_crosses_every_border, growth_never_jumps }
import ./tasting { taste }
import ./tools { Tool }

spec fn after_a_wait(cellar: Cellar, recipe: Recipe) -> Cheese {
  applied(cellar, :wait_a_day).cheese(recipe)
}

pub spec fn is_ripening(cellar: Cellar, recipe: Recipe) -> Bool {
  cellar.day < last_day and not cellar.cheese(recipe).is_cut
}

spec fn touch(cheese: Cheese, a: Spot, b: Spot) -> Bool {
  are_touching(cheese.pose.position_of(a), cheese.pose.position_of(b))
}

// Until the six weeks are up, a wait really does grow each cheese that hasn't been cut.
pub proof fn a_wait_is_two_rounds_of_growth(cellar: Cellar, recipe: Recipe) {
  spec cheese = readied(cellar, recipe)
  claim after_a_wait(cellar, recipe).rind
    == if is_ripening(cellar, recipe) {
      cheese.rind
        .later(cheese.pose, cheese.place, cheese.luck_of(0))
        .later(cheese.pose, cheese.place, cheese.luck_of(1))
    } else {
      cheese.rind
    }
}

// Whether the kind, or its spore, is on this patch or on one that touches it.
spec fn is_at_hand(cheese: Cheese, kind: Kind, spot: Spot) -> Bool {
  cheese.rind.amount(kind, spot) > 0 or cheese.rind.at(spot).spore == kind or any other: Spot {
    touch(cheese, spot, other) and cheese.rind.amount(kind, other) > 0
  }
}

// In a day, nothing but yeast turns up more than two patches from where it was.
pub proof fn a_wait_never_jumps(cellar: Cellar, recipe: Recipe, spot: Spot, kind: Kind) {
  spec cheese = readied(cellar, recipe)

  require kind != :yeast and after_a_wait(cellar, recipe).rind.amount(kind, spot) > 0

  claim is_at_hand(cheese, kind, spot)
    or any via: Spot { touch(cheese, spot, via) and is_at_hand(cheese, kind, via) }

  a_wait_is_two_rounds_of_growth(cellar, recipe)
  if is_ripening(cellar, recipe) {
    prove every via: Spot {
      if at_noon(cheese).amount(kind, via) > 0 { is_at_hand(cheese, kind, via) }
    } by {
      if cheese.rind.amount(kind, via) == 0 {
        growth_never_jumps(cheese.rind, cheese.pose, cheese.place, cheese.luck_of(0), via, kind)
      }
    }

    if at_noon(cheese).amount(kind, spot) == 0 {
      growth_never_jumps(at_noon(cheese), cheese.pose, cheese.place, cheese.luck_of(1), spot, kind)
    }
  }
}

// Whether a patch of this rind suits the kind, with the cheese lying as it does.
spec fn welcomes(cheese: Cheese, rind: Rind, spot: Spot, kind: Kind) -> Bool {
  can_grow(kind, rind.at(spot).climate, cheese.pose.position_of(spot).y > -spots_across)
}

// A thriving kind is over each border by the next day, if the patch there has room and suits it.
pub proof fn a_wait_crosses_every_border(
  cellar: Cellar,
  recipe: Recipe,
  from: Spot,
  to: Spot,
  kind: Kind,
) {
  spec cheese = readied(cellar, recipe)

  require is_ripening(cellar, recipe) and touch(cheese, to, from)
  require cheese.rind.amount(kind, from) >= thriving and has_room(kind, cheese.rind.at(to).life)
  require welcomes(cheese, cheese.rind, to, kind) and welcomes(cheese, at_noon(cheese), to, kind)

  claim after_a_wait(cellar, recipe).rind.amount(kind, to) > 0

  a_wait_is_two_rounds_of_growth(cellar, recipe)
  growth_crosses_every_border(
    cheese.rind,
    cheese.pose,
    cheese.place,
    cheese.luck_of(0),
    from,
    to,
    kind,
  )
  each_patch_decides(at_noon(cheese), cheese.pose, cheese.place, cheese.luck_of(1), to, kind)
}

// A kind with a foothold gains on a patch that favors it in both halves of the day.
pub proof fn a_wait_favors_the_suited(cellar: Cellar, recipe: Recipe, spot: Spot, kind: Kind) {
  spec cheese = readied(cellar, recipe)

  require is_ripening(cellar, recipe) and foothold <= cheese.rind.amount(kind, spot) < full
  require welcomes(cheese, cheese.rind, spot, kind)
    and is_unhindered(kind, cheese.rind.at(spot).life)
  require welcomes(cheese, at_noon(cheese), spot, kind)
    and is_unhindered(kind, at_noon(cheese).at(spot).life)

  claim after_a_wait(cellar, recipe).rind.amount(kind, spot) > cheese.rind.amount(kind, spot)

  a_wait_is_two_rounds_of_growth(cellar, recipe)
  each_patch_decides(cheese.rind, cheese.pose, cheese.place, cheese.luck_of(0), spot, kind)
  each_patch_decides(at_noon(cheese), cheese.pose, cheese.place, cheese.luck_of(1), spot, kind)
}

// A kind dwindles on a patch that suits it in neither half of the day.
pub proof fn a_wait_lets_each_patch_decide(cellar: Cellar, recipe: Recipe, spot: Spot, kind: Kind) {
  spec cheese = readied(cellar, recipe)

  require is_ripening(cellar, recipe)
  require not welcomes(cheese, cheese.rind, spot, kind)
  require not welcomes(cheese, at_noon(cheese), spot, kind)

  spec left = after_a_wait(cellar, recipe).rind.amount(kind, spot)
  claim left < cheese.rind.amount(kind, spot) or left == 0

  a_wait_is_two_rounds_of_growth(cellar, recipe)
  each_patch_decides(cheese.rind, cheese.pose, cheese.place, cheese.luck_of(0), spot, kind)
  each_patch_decides(at_noon(cheese), cheese.pose, cheese.place, cheese.luck_of(1), spot, kind)
}

// Whether this deed really does put the brush on that kind.
spec fn picks_up(cellar: Cellar, deed: Deed, kind: Kind) -> Bool {
  deed is :tend(recipe, _, _)
    and not cellar.cheese(recipe).is_cut
    and brushes_against(cellar, deed, kind)
}

spec fn is_unrinsed_touch(seed: u32, deeds: [Deed], at: Int, kind: Kind) -> Bool {
  0 <= at < deeds.size
    and picks_up(grown(seed, deeds[..at]), deeds[at], kind)
    and every later in at..deeds.size { deeds[later] != :rinse_brush }
}

// After any history, the brush carries just the kinds that it has touched since its last rinse.
pub proof fn the_brush_carries_what_it_touched(seed: u32, deeds: [Deed], kind: Kind) {
  claim grown(seed, deeds).brush.carries(kind)
    == any at in 0..deeds.size { is_unrinsed_touch(seed, deeds, at, kind) }

  // It holds before the last deed, and the claims of `apply` do the rest.
  if deeds.size > 0 {
    the_brush_carries_what_it_touched(seed, deeds[..deeds.size - 1], kind)
  }
}

// So whatever a patch gains during a visit, the brush has touched since its last rinse.
pub proof fn the_brush_leaves_only_what_it_touched(
  seed: u32,
  deeds: [Deed],
  recipe: Recipe,
  index: SpotIndex,
  kind: Kind,
) {
  require deeds.last() is some(last) and last != :wait_a_day

  spec before = grown(seed, deeds[..deeds.size - 1]).cheese(recipe)

  require grown(seed, deeds).cheese(recipe).amount(kind, index) > before.amount(kind, index)

  claim any at in 0..deeds.size { is_unrinsed_touch(seed, deeds, at, kind) }

  the_brush_carries_what_it_touched(seed, deeds, kind)
}

// One tool, used on one patch on one day.
spec data Mark { recipe: Recipe, index: SpotIndex, day: Size, tool: Tool }

// The latest visit has no layer yet, so its care is kept beside the paste.
spec fn shows(cellar: Cellar, mark: Mark) -> Bool {
  cheese = cellar.cheese(mark.recipe)
  if mark.day > cheese.age() { return false }
  care = if mark.day == cheese.age() {
    cheese.care[mark.index]
  } else {
    cheese.paste.rings[mark.day].layers[mark.index].care
  }

  names(care, mark.tool)
}

spec fn names(care: Care, tool: Tool) -> Bool {
  match tool {
    :salt => care.was_salted
    :cloth => care.was_washed
    :brush => care.was_brushed
  }
}

spec fn makes(cellar: Cellar, deed: Deed, mark: Mark) -> Bool {
  :tend(recipe, tool, reach) = deed else return false
  recipe == mark.recipe
    and tool == mark.tool
    and cellar.day == mark.day
    and not cellar.cheese(recipe).is_cut
    and is_reached(cellar.cheese(recipe), reach, mark.index)
}

proof fn one_deed_and_the_paste(cellar: Cellar, deed: Deed, mark: Mark) {
  claim shows(applied(cellar, deed), mark) == (shows(cellar, mark) or makes(cellar, deed, mark))
}

spec fn is_made_at(seed: u32, deeds: [Deed], at: Int, mark: Mark) -> Bool {
  0 <= at < deeds.size and makes(grown(seed, deeds[..at]), deeds[at], mark)
}

// After any history, a patch's record of a day has just the tools that reached it on that day.
pub proof fn the_paste_has_the_whole_history(seed: u32, deeds: [Deed], mark: Mark) {
  claim shows(grown(seed, deeds), mark)
    == any at in 0..deeds.size { is_made_at(seed, deeds, at, mark) }

  if deeds.last() is some(last) {
    earlier = deeds[..deeds.size - 1]
    the_paste_has_the_whole_history(seed, earlier, mark)
    one_deed_and_the_paste(grown(seed, earlier), last, mark)
  }
}

// So whenever a cheese is cut, its slice has each tool that ever reached a patch in that day's
// layer, and no other.
pub proof fn the_slice_has_the_whole_history(seed: u32, deeds: [Deed], mark: Mark) {
  spec rings = grown(seed, deeds).cheese(mark.recipe).rings_shown()
  claim (mark.day < rings.size and names(rings[mark.day].layers[mark.index].care, mark.tool))
    == any at in 0..deeds.size { is_made_at(seed, deeds, at, mark) }

  the_paste_has_the_whole_history(seed, deeds, mark)
}

// The days that one of a cheese's own faces has lain on the board. This goes by the deeds, and not
// by what the paste has recorded.
spec fn days_lain(seed: u32, deeds: [Deed], recipe: Recipe, face: Face) -> Int {
  last = deeds.last() else return 0
  earlier = deeds[..deeds.size - 1]
  cellar = grown(seed, earlier)
  is_lying = is_ripening(cellar, recipe) and cellar.pose_for_the_day(recipe).underside() == face
  days_lain(seed, earlier, recipe, face) + if last == :wait_a_day and is_lying { 1 } else { 0 }
}

proof fn the_paste_counts_the_days_lain(seed: u32, deeds: [Deed], recipe: Recipe) {
  spec cheese = grown(seed, deeds).cheese(recipe)
  claim every face: Face {
    cheese.paste.days_on_board(face) == days_lain(seed, deeds, recipe, face)
  }

  // She lies on one face a day, so no two can each have had most of her days.
  claim every a: Face {
    every b: Face {
      a == b
        or days_lain(seed, deeds, recipe, a) + days_lain(seed, deeds, recipe, b) <= cheese.age()
    }
  }

  if deeds.size > 0 {
    the_paste_counts_the_days_lain(seed, deeds[..deeds.size - 1], recipe)
  }
}

// After any history, a cheese that lay on one face for more than two thirds of her days is never
// called even. From a week old, her card gives that face's days instead.
pub proof fn a_cheese_left_lying_is_lopsided(seed: u32, deeds: [Deed], recipe: Recipe, face: Face) {
  spec cheese = grown(seed, deeds).cheese(recipe)
  spec days = days_lain(seed, deeds, recipe, face)

  require 3 * days > 2 * cheese.age()

  claim not taste(cheese).notes.has("It has ripened evenly from all six faces.")
  claim if cheese.age() >= 7 {
    taste(cheese).notes
      .has("It's lopsided, since one face lay on the board for {days} of its {cheese.age()} days.")
  }

  the_paste_counts_the_days_lain(seed, deeds, recipe)
}

spec fn is_kept_in(cellar: Cellar, recipe: Recipe, place: Place) -> Bool {
  cellar.cheese(recipe).place == place and not cellar.cheese(recipe).is_cut
}

// Whether the others have left space for her, counted apart from the cellar's own table.
spec fn has_space_for(cellar: Cellar, recipe: Recipe, place: Place) -> Bool {
  others = Recipe.all.count(other => other != recipe and is_kept_in(cellar, other, place))
  match place {
    :open_shelf => true
    :drying_room => others < 2
    :damp_box => others < 1
  }
}

// In any cellar, the drying room has at most two uncut cheeses, and the damp box one.
pub proof fn no_place_is_overfull(cellar: Cellar, recipe: Recipe, place: Place) {
  claim if is_kept_in(cellar, recipe, place) { has_space_for(cellar, recipe, place) }
}

// An uncut cheese always gets a space that's free, and a move changes nothing else.
pub proof fn a_move_only_moves_her(cellar: Cellar, recipe: Recipe, place: Place) {
  spec (cheese, after) = (cellar.cheese(recipe), applied(cellar, :move(recipe, place)))
  claim after.cheese(recipe)
    == if not cheese.is_cut and has_space_for(cellar, recipe, place) {
      Cheese { ..cheese, place }
    } else {
      cheese
    }

  claim every other: Recipe {
    other == recipe or after.cheese(other) == cellar.cheese(other)
  }

  claim after.day == cellar.day and after.brush == cellar.brush
}

// Move her to any place that has space, and wait: the gauge reads what the forecast said it would.
pub proof fn the_forecast_comes_true(cellar: Cellar, recipe: Recipe, spot: Spot, place: Place) {
  require is_ripening(cellar, recipe) and has_space_for(cellar, recipe, place)

  spec waited = after_a_wait(applied(cellar, :move(recipe, place)), recipe)
  claim gauge_figure(waited.rind.at(spot).climate.moisture)
    == gauge_tomorrow(cellar, recipe, spot, place)

  a_move_only_moves_her(cellar, recipe, place)
}

// A cheese that's never moved is always on the open shelf, whatever happens to the others.
pub proof fn an_unmoved_cheese_stays_on_the_shelf(seed: u32, deeds: [Deed], recipe: Recipe) {
  require every deed in deeds { not (deed is :move(named, _) and named == recipe) }
  claim grown(seed, deeds).cheese(recipe).place == :open_shelf

  if deeds.size > 0 {
    an_unmoved_cheese_stays_on_the_shelf(seed, deeds[..deeds.size - 1], recipe)
  }
}

// The ring that a wait adds has the place where she spent it, and keeps it after any deed.
pub proof fn a_ring_remembers_its_place(cellar: Cellar, recipe: Recipe, deed: Deed) {
  spec (before, after) = (cellar.cheese(recipe), applied(cellar, deed).cheese(recipe))
  claim every day in 0..before.age() {
    after.rings_shown()[day].place == before.rings_shown()[day].place
  }

  claim if deed == :wait_a_day and is_ripening(cellar, recipe) {
    after.rings_shown()[cellar.day].place == before.place
  }
}
