import ./cellar { Cellar, Deed, Logbook }
import ./kinds { Kind }
import ./recipes { Recipe }
import ./samples { after, days, share_of }

const three_moves: List<Deed> = [
  :move(:blanche, :drying_room), :move(:indigo, :drying_room), :move(:marigold, :damp_box),
]

test "good care pays in the right air, and not on the open shelf" {
  set_time_limit(120s)
  is_moved = each(true, false)
  var cellar = after(if is_moved { three_moves } else { [] })
  for day in 0..42 {
    if day > 0 and day % 2 == 0 {
      for recipe in [Recipe.blanche, :indigo] { cellar.apply(:turn(recipe, :tip)) }
    }

    cellar.apply(:wait_a_day)
  }

  shares = [(Recipe.blanche, Kind.white), (:indigo, :blue), (:marigold, :orange)].map(
    ((recipe, kind)) => share_of(cellar.cheese(recipe), kind)
  )
  expect shares == if is_moved { [99, 93, 83] } else { [50, 36, 44] }
}

test "nothing passes between cheeses that share a place" {
  week = days(7)
  alone = after([Deed.move(:blanche, :drying_room)] + week)
  together = after([Deed.move(:blanche, :drying_room), :move(:foundling, :drying_room)] + week)
  expect alone.cheese(:blanche) == together.cheese(:blanche)
}

type Step = move(Recipe, Place) | cut(Recipe)

test "moves and cuts agree with a list of who is in each room" (steps: List<Step>) {
  var cellar = Cellar(5), drying = List<Recipe>(), boxed = List<Recipe>(), cut = List<Recipe>()
  var places = List.filled(4, Place.open_shelf)
  for step in steps {
    match step {
      :cut(recipe) => {
        cellar.apply(:cut(recipe))
        cut.push(recipe)
      }
      :move(recipe, place) => {
        cellar.apply(:move(recipe, place))
        is_full =
          (place == :drying_room and drying.size == 2) or (place == :damp_box and boxed.size == 1)
        if not is_full and not cut.has(recipe) { places[Int(recipe)] = place }
      }
    }

    drying =
      Recipe.all.filter(recipe => places[Int(recipe)] == :drying_room and not cut.has(recipe))
    boxed = Recipe.all.filter(recipe => places[Int(recipe)] == :damp_box and not cut.has(recipe))
    expect cellar.cheeses.map(cheese => cheese.place) == places
  }
}

test "a move is saved in these words" {
  text = `{"seed":5,"deeds":[{"move":["blanche","drying_room"]},{"move":["indigo","damp_box"]},{"move":["indigo","open_shelf"]}]}`
  expect json.decode<Logbook>(text).deeds
    == [:move(:blanche, :drying_room), :move(:indigo, :damp_box), :move(:indigo, :open_shelf)]
}
