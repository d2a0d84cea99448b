// What "Keep her turned" does to a cellar. The code is in cellar.stet, and the proofs in
// turning.stet.
import json
import ./cellar { Deed, Logbook }
import ./census { census }
import ./cheese { Cheese }
import ./cube { Face, middle_of }
import ./diary { diary }
import ./kinds { Kind }
import ./places { Place }
import ./pose { Turn }
import ./recipes { Recipe }
import ./samples { after, days, due_a_tip, share_of }
import ./tools { Tool }

fn switch_on(recipe: Recipe) -> List<Deed> { [:keep_turned(recipe, true)] }

fn days_turned(cheese: Cheese) -> List<Int> {
  diary(cheese).filter(dated => dated.events.has(:turned)).map(dated => dated.day)
}

// The face that was on the board, by day.
fn faces_lain(cheese: Cheese) -> List<Face> {
  cheese.paste.rings.flat_map(
    ring => Face.all.filter(face => ring.layers[middle_of(face).index()].was_on_board)
  )
}

fn largest_share(cheese: Cheese) -> Text {
  holding = census(cheese.rind)[0]
  "{holding.percent()}% {holding.kind.name}"
}

test "a week tips her on days 3 and 6, and leaves the others alone" {
  cellar = after(switch_on(:blanche) + days(7) + Recipe.all.map(recipe => Deed.cut(recipe)))
  expect cellar.cheeses.map(cheese => days_turned(cheese)) == [[3, 6], [], [], []]
  expect faces_lain(cellar.cheese(:blanche))
    == [:bottom, :bottom, :bottom, :front, :front, :front, :top]
}

test "six weeks of turning pay in the right air, and day 42 has no tip" {
  set_time_limit(120s)
  is_on = each(true, false)
  var deeds = List<Deed>()
  for (recipe, place) in [
    (Recipe.blanche, Place.drying_room),
    (:indigo, :drying_room),
    (:marigold, :damp_box),
  ] {
    deeds += [Deed.move(recipe, place), :keep_turned(recipe, is_on)]
  }

  // The last wait is one too many.
  cellar = after(deeds + days(43) + [Deed.cut(:blanche)])
  expect cellar.cheeses[..3].map(cheese => largest_share(cheese))
    == if is_on {
      ["100% white", "100% orange", "95% blue"]
    } else {
      ["71% white", "83% orange", "83% blue"]
    }

  expect days_turned(cellar.cheese(:blanche))
    == List.filled_by(if is_on { 13 } else { 0 }, tip => 3 * tip + 3)
}

test "a turn by hand restarts the count, and a spin doesn't" {
  cellar = after(
    switch_on(:indigo)
      + days(2)
      + [Deed.turn(:indigo, :flip)]
      + days(2)
      + [Deed.turn(:indigo, :spin_left)]
      + days(7)
      + [Deed.turn(:indigo, :tip)]
      + days(4)
      + [Deed.cut(:indigo)]
  )
  indigo = cellar.cheese(:indigo)
  expect days_turned(indigo) == [2, 5, 8, 11, 14]
  expect days_turned(indigo).map(day => faces_lain(indigo)[day])
    == [:top, :right, :bottom, :left, :top]
}

test "the days before she was switched on count, and the switch itself doesn't turn her" {
  set_time_limit(120s)
  var cellar = after(days(10) + switch_on(:marigold))
  expect cellar.cheese(:marigold).pose.underside() == :bottom and cellar.day == 10
  for deed in days(4) + [Deed.keep_turned(:marigold, false)] + days(6) { cellar.apply(deed) }
  expect largest_share(cellar.cheese(:marigold)) == "75% orange"
  cellar.apply(:cut(:marigold))
  expect days_turned(cellar.cheese(:marigold)) == [10, 13]
}

test "two flips don't put off her tip, and a cut does away with it" {
  flip = Deed.turn(:foundling, :flip)
  cellar = after(
    switch_on(:blanche)
      + switch_on(:foundling)
      + days(3)
      + [flip, flip, :cut(:blanche), :wait_a_day, :cut(:foundling)]
  )
  expect cellar.cheeses.map(cheese => days_turned(cheese)) == [[], [], [], [3]]
  expect not cellar.allows(:keep_turned(:blanche, false))
}

test "the tip comes after the day's salt" {
  cellar = after(
    due_a_tip(:blanche) + [Deed.tend(:blanche, :salt, :all_over), :wait_a_day, :cut(:blanche)]
  )
  blanche = cellar.cheese(:blanche)
  stories = [Face.front, :bottom].map(
    face => diary.story_of(blanche.rings_shown()[3].layers[middle_of(face).index()], :open_shelf)
  )
  expect stories[0] == "Ripened against the board. Salted." and not stories[1].contains("Salted")
  expect diary(blanche)
    .any(dated => dated.day == 3 and dated.sentences().ends_with("Turned. Salted."))
}

test "a switch is saved in these words" {
  text = `{"seed":5,"deeds":[{"keep_turned":["indigo",true]},{"keep_turned":["blanche",false]}]}`
  expect json.decode<Logbook>(text).deeds
    == [:keep_turned(:indigo, true), :keep_turned(:blanche, false)]
}

type Step = switch(Bool) | turn(Turn) | move(Place) | use(Tool) | wait_a_day | wait_three_days
type Steps = List<Step> where it.size <= 12

// One cellar has Indigo's switch. In the other, a visitor who keeps his own list tips her by hand.
test "the cellar turns her just as a visitor would" (starts_on: Bool, steps: Steps) {
  set_time_limit(120s)

  // The others are cut only so that the days pass sooner.
  var by_hand = after([Deed.cut(:blanche), :cut(:marigold), :cut(:foundling)])
  var by_switch = copy by_hand, is_on = false, lain = List<Face>()
  for step in [Step.switch(starts_on)] + steps {
    deeds: List<Deed> = match step {
      :switch(wish) => [:keep_turned(:indigo, wish)]
      :turn(turn) => [:turn(:indigo, turn)]
      :move(place) => [:move(:indigo, place)]
      :use(tool) => [:tend(:indigo, tool, :all_over)]
      :wait_a_day => days(1)
      :wait_three_days => days(3)
    }

    for deed in deeds {
      by_switch.apply(deed)
      if deed is :keep_turned(_, wish) {
        is_on = wish
        continue
      }

      if deed == :wait_a_day {
        face = by_hand.cheese(:indigo).pose.underside()
        if is_on and lain.size >= 3 and lain[lain.size - 3..] == [face, face, face] {
          by_hand.apply(:turn(:indigo, :tip))
        }

        lain.push(by_hand.cheese(:indigo).pose.underside())
      }

      by_hand.apply(deed)
    }
  }

  expect by_switch.cheeses == by_hand.cheeses
}

// What each cheese's own kind holds after six weeks, if Blanche and Indigo spend them in this
// place.
fn harvest(seed: u32, place: Place, is_on: Bool) -> List<Int> {
  deeds = [Deed.move(:blanche, place), :move(:indigo, place), :cut(:foundling)]
    + Recipe.all.map(recipe => Deed.keep_turned(recipe, is_on))
  cellar = after(deeds + days(42), seed: seed)
  [(Recipe.blanche, Kind.white), (:marigold, :orange), (:indigo, :blue)].map(
    ((recipe, kind)) => share_of(cellar.cheese(recipe), kind)
  )
}

test "each thing that the field guide says of turning comes true" {
  set_time_limit(120s)
  seed = u32(each(5, 6, 7))
  (left, turned) = (harvest(seed, :open_shelf, false), harvest(seed, :open_shelf, true))
  (left_dry, turned_dry) = (harvest(seed, :drying_room, false), harvest(seed, :drying_room, true))
  expect turned[Int(Recipe.marigold)] > left[Int(Recipe.marigold)]
  for mold in [Int(Recipe.blanche), Int(Recipe.indigo)] {
    expect turned[mold] < left[mold]
    expect turned_dry[mold] > max(left[mold], left_dry[mold])
  }
}

test "six weeks of turning on the open shelf leave Blanche a third cat's fur" {
  set_time_limit(120s)
  blanche = copy after(switch_on(:blanche) + days(42)).cheese(:blanche)
  expect (share_of(blanche, :white), share_of(blanche, :fur)) == (65, 35)
}
