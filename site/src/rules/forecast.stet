// The lens's forecast of a patch's moisture.
import ./cellar { Cellar, readied }
import ./cheese { Cheese, a_day_older }
import ./cube { Spot }
import ./figures { gauge_figure }
import ./paste { last_day }
import ./places { Place }
import ./recipes { Recipe }
import ./rind { one_patch_tells_tomorrow }

// What the moisture gauge would read on this spot, once she had really waited a day in that place.
pub spec fn gauge_tomorrow(cellar: Cellar, recipe: Recipe, spot: Spot, place: Place) -> Text {
  require cellar.cheese(recipe).age() < last_day

  cheese = readied(cellar, recipe)
  gauge_figure(a_day_older(Cheese { ..cheese, place }).rind.at(spot).climate.moisture)
}

pub fn forecast(cellar: Cellar, recipe: Recipe, spot: Spot) -> Text? {
  claim (result is none) == (cellar.cheese(recipe).age() == last_day)
  claim if cellar.cheese(recipe).age() < last_day {
    shelf = gauge_tomorrow(cellar, recipe, spot, :open_shelf)
    room = gauge_tomorrow(cellar, recipe, spot, :drying_room)
    box = gauge_tomorrow(cellar, recipe, spot, :damp_box)
    result
      == "Tomorrow: {shelf} on the open shelf, {room} in the drying room, {box} in the damp box."
  }

  if cellar.cheese(recipe).age() == last_day { return none }
  shelf = figure_in(:open_shelf, cellar, recipe, spot)
  room = figure_in(:drying_room, cellar, recipe, spot)
  box = figure_in(:damp_box, cellar, recipe, spot)
  "Tomorrow: {shelf} on the open shelf, {room} in the drying room, {box} in the damp box."
}

fn figure_in(place: Place, cellar: Cellar, recipe: Recipe, spot: Spot) -> Text {
  require cellar.cheese(recipe).age() < last_day
  claim result == gauge_tomorrow(cellar, recipe, spot, place)

  cheese = cellar.cheese(recipe)
  pose = cellar.pose_for_the_day(recipe)
  proof one_patch_tells_tomorrow(
    cheese.rind,
    spot.index(),
    pose,
    place,
    cheese.luck_of(0),
    cheese.luck_of(1),
  )
  gauge_figure(cheese.rind.moisture_in_a_day(spot.index(), pose, place, cheese.luck_of(0)))
}
