// The lens's forecast of a patch's moisture.
import ./cheese { Cheese, a_day_older }
import ./cube { Spot }
import ./figures { gauge_figure }
import ./paste { last_day }
import ./places { Place }
import ./rind { one_patch_tells_tomorrow }

// What the moisture gauge would read on this spot, once she had really waited a day in that place.
pub spec fn gauge_tomorrow(cheese: Cheese, spot: Spot, place: Place) -> Text {
  require cheese.age() < last_day

  gauge_figure(a_day_older(Cheese { ..cheese, place }).rind.at(spot).climate.moisture)
}

pub fn forecast(cheese: Cheese, spot: Spot) -> Text? {
  claim (result is none) == (cheese.age() == last_day)
  claim if cheese.age() < last_day {
    shelf = gauge_tomorrow(cheese, spot, :open_shelf)
    room = gauge_tomorrow(cheese, spot, :drying_room)
    box = gauge_tomorrow(cheese, spot, :damp_box)
    result
      == "Tomorrow: {shelf} on the open shelf, {room} in the drying room, {box} in the damp box."
  }

  if cheese.age() == last_day { return none }
  shelf = figure_in(:open_shelf, cheese, spot)
  room = figure_in(:drying_room, cheese, spot)
  box = figure_in(:damp_box, cheese, spot)
  "Tomorrow: {shelf} on the open shelf, {room} in the drying room, {box} in the damp box."
}

fn figure_in(place: Place, cheese: Cheese, spot: Spot) -> Text {
  require cheese.age() < last_day
  claim result == gauge_tomorrow(cheese, spot, place)

  proof one_patch_tells_tomorrow(
    cheese.rind,
    spot.index(),
    cheese.pose,
    place,
    cheese.luck_of(0),
    cheese.luck_of(1),
  )
  gauge_figure(cheese.rind.moisture_in_a_day(spot.index(), cheese.pose, place, cheese.luck_of(0)))
}
