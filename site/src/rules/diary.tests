import ./cellar { Cellar, Deed }
import ./cube
import ./pose { Turn }
import ./recipes { Recipe }
import ./samples { after, days }
import ./tools { Reach, Tool }
import ../art/specimen { all_poses, specimen_deeds }

test "a fresh curd's diary is empty" { expect diary(after([]).cheese(:blanche)).is_empty() }

test "the diary has each visit on its own day, and leaves out spins and other cheeses" {
  deeds = [
    Deed.turn(:indigo, :flip), :wait_a_day, :turn(:indigo, :spin_left),
    :tend(:blanche, :salt, :all_over),
  ]
    + days(1)
    + [
      Deed.tend(:indigo, :brush, :around(cube.middle_of(:left))),
      :tend(:indigo, :cloth, :all_over),
    ]
    + days(1)
    + [Deed.turn(:indigo, :tip), :tend(:indigo, :salt, :all_over), :wait_a_day]
  expect diary(after(deeds).cheese(:indigo)).map(dated => "{dated.day}: {dated.sentences()}")
    == ["0: Turned.", "1: Yeast appeared.", "2: Washed. Brushed.", "3: Turned. Salted."]
}

test "the diary has the visit on which the cheese was cut" {
  deeds = [Deed.turn(:indigo, :flip), :tend(:indigo, :salt, :all_over), :cut(:indigo)]
  expect diary(after(deeds).cheese(:indigo)).map(dated => dated.sentences()) == ["Turned. Salted."]
}

// The diary is Indigo's, and Blanche is there to be left out of it.
type Whose = hers | anothers

type Step =
  | turn(Whose, Turn)
  | move(Whose, Place)
  | tend(Whose, Tool, Reach)
  | wait_a_day
  | wait_three_days

type Steps = List<Step> where it.size <= 14

fn recipe_of(whose: Whose) -> Recipe {
  if whose == :hers { :indigo } else { :blanche }
}

// A diary that's written as things happen, and never looks at the paste.
data Diarist {
  cellar: Cellar,
  days: List<DiaryDay> = [],
  known: List<Kind> = [],
  newcomers: List<Kind> = [],
  tools_used: List<Tool> = [],
  lay_on: Face = :bottom,
  began_in: Place = :open_shelf,
}

fn Diarist.end_visit(edit self) {
  underside = @cellar.cheese(:indigo).pose.underside()
  var events = @newcomers.map(kind => Event.first_seen(kind))
  place = @cellar.cheese(:indigo).place
  if place != @began_in { events.push(:moved(place)) }
  if underside != @lay_on { events.push(:turned) }
  for (tool, event) in [(Tool.salt, Event.salted), (:cloth, :washed), (:brush, :brushed)] {
    if @tools_used.has(tool) { events.push(event) }
  }

  if not events.is_empty() { @days.push(DiaryDay { day: @cellar.day, events }) }
  @lay_on = underside
  @began_in = place
  @tools_used = []
}

fn Diarist.wait(edit self) {
  @end_visit()
  @cellar.apply(:wait_a_day)
  rulers = @cellar.cheese(:indigo).rind.patches.filter_map(patch => patch.life.ruler())
  @newcomers = Kind.all.filter(kind => rulers.has(kind) and not @known.has(kind))
  @known.extend(@newcomers)
}

// A dab that's aimed under the cheese only counts if it's near enough to an edge to wrap round it.
fn is_lost(reach: Reach, underside: Face) -> Bool {
  reach is :around(spot)
    and spot.face == underside
    and 2 <= spot.row <= 12
    and 2 <= spot.column <= 12
}

test "the diary agrees with one that's written as things happen" (steps: Steps) {
  set_time_limit(120s)
  var diarist = Diarist { cellar: Cellar(5) }

  // These two are cut only so that the days pass sooner.
  for recipe in [Recipe.marigold, :foundling] { diarist.cellar.apply(:cut(recipe)) }
  for step in steps {
    match step {
      :turn(whose, turn) => diarist.cellar.apply(:turn(recipe_of(whose), turn))
      :move(whose, place) => diarist.cellar.apply(:move(recipe_of(whose), place))
      :tend(whose, tool, reach) => {
        underside = diarist.cellar.cheese(:indigo).pose.underside()
        if whose == :hers and not is_lost(reach, underside) { diarist.tools_used.push(tool) }
        diarist.cellar.apply(:tend(recipe_of(whose), tool, reach))
      }
      :wait_a_day => diarist.wait()
      :wait_three_days => for _ in 0..3 { diarist.wait() }
    }
  }

  diarist.end_visit()
  diarist.cellar.apply(:cut(:indigo))
  expect diary(diarist.cellar.cheese(:indigo)) == diarist.days
}

test "the diary is the same in every pose, but for the turn before the cut" {
  set_time_limit(120s)
  for pose in all_poses() {
    cellar = after(specimen_deeds(pose))
    care = diary(cellar.cheese(:blanche))
      .map(dated => (dated.day, dated.events.filter(event => event is not :first_seen(_))))
    busy_day: List<Event> = [:turned, :salted, :washed, :brushed]
    var expected = List.filled_by(6, day => (day, busy_day))
    if pose.underside() != :top { expected.push((6, [:turned])) }
    expect care == expected
  }
}

test "a layer tells what it ripened under, and all the care that it had" {
  layer = Layer { ruler: :blue, care: Care {}, was_on_board: false, thickness: 8 }
  expect story_of(layer, :open_shelf) == "Ripened under blue mold."
  expect story_of(
    Layer { ..layer, care: Care { was_salted: true }, was_on_board: true },
    :open_shelf,
  ) == "Ripened against the board. Salted."
  expect story_of(
    Layer { ..layer, care: Care { was_washed: true, was_brushed: true }, ruler: none },
    :open_shelf,
  ) == "Ripened under a bare rind. Washed. Brushed."
}

test "a layer's place comes last, and not at all on the day of the cut" {
  layer = Layer { ruler: :blue, care: Care { was_salted: true }, was_on_board: false, thickness: 8 }
  expect story_of(layer, :damp_box) == "Ripened under blue mold. Salted. In the damp box."
  expect story_of(layer, :damp_box, is_day_of_cut: true) == "The day of the cut. Salted."
}
