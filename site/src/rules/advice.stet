// The one thing that's most worth telling a visitor about a cheese.
import ./cellar { Cellar }
import ./cheese { Cheese }
import ./cube { spot_at, spot_count }
import ./kinds { Kind, visible }
import ./paste { last_day }
import ./places { Place }
import ./recipes { Recipe }

type Advice =
  | wait
  | sweetening
  | turn(days: Int)
  | dry_the_fur
  | dry_the_mold
  | wash_the_smear
  | wash_or_box_the_smear
  | mites
  | try_the_brush
  | ripe
  | last_call

pub fn note_on(cellar: Cellar, recipe: Recipe) -> Text {
  advice = advice_for(cellar.cheese(recipe))
  if advice.destination() is some(place) and cellar.is_full(place) {
    "{advice.words()} You'll have to make room."
  } else {
    advice.words()
  }
}

fn advice_for(cheese: Cheese) -> Advice {
  // She's never sent to the place where she is.
  claim result.destination() != cheese.place

  if cheese.age() == 0 { return :wait }
  if cheese.age() == last_day { return :last_call }
  if cheese.days_unturned() >= 5 { return :turn(cheese.days_unturned()) }
  if cheese.age() < 14 and cheese.rind.patches.all(patch => patch.life.cover() < visible) {
    return :sweetening
  }

  if cheese.age() >= 32 { return :ripe }
  if is_widespread(cheese.rind.patches.count(patch => patch.life.ruler() == :mites)) {
    return :mites
  }

  if cheese.place != :drying_room {
    if is_widespread(cheese.rind.patches.count(patch => patch.life.ruler() == :fur)) {
      return :dry_the_fur
    }

    if is_widespread(sodden_mold(cheese)) { return :dry_the_mold }
  }

  parched = cheese.rind.patches.count(
    patch => patch.life.ruler() == :orange
      and patch.climate.moisture < Kind.orange.moisture.low + 40
  )
  if not is_widespread(parched) { return :try_the_brush }
  if cheese.place == :damp_box { :wash_the_smear } else { :wash_or_box_the_smear }
}

// How many patches are too wet for the white fuzz or blue mold that rules them. Those on the board
// don't count, since no air could dry them.
fn sodden_mold(cheese: Cheese) -> Int {
  var count = 0
  for index, patch in cheese.rind.patches {
    ruler = patch.life.ruler() else continue
    if spot_at(index).face == cheese.pose.underside() { continue }
    if ruler is :white | :blue and patch.climate.moisture > ruler.moisture.high { count += 1 }
  }

  count
}

fn is_widespread(patches: Int) -> Bool { patches > spot_count / 20 }

// The place that its words name.
fn Advice.destination(self) -> Place? {
  match self {
    :dry_the_fur | :dry_the_mold => :drying_room
    :wash_or_box_the_smear => :damp_box
    else => none
  }
}

fn Advice.words(self) -> Text {
  match self {
    :wait => "A fresh curd is too sour for anything but yeast. Wait a few days, and see what settles on it."
    :sweetening =>
      "Yeast comes first and eats the acid. Once the rind is sweet, molds and smears can move in."
    :turn(days) => "One face has lain damp and airless on the board for {days} days. Tip her over to let it breathe."
    :dry_the_fur =>
      "That gray is cat's fur, which likes a wet rind. The drying room will see it off."
    :dry_the_mold => "Her mold is too wet. Try the drying room."
    :wash_the_smear => "Her orange smear is getting dry. Wash her with brine to keep it going."
    :wash_or_box_the_smear =>
      "Her orange smear is getting dry. Wash her with brine to keep it going. Or try the damp box."
    :mites =>
      "Mites are grazing on her molds. Wash them off, or lend some to another cheese by the brush."
    :try_the_brush =>
      "Brush another cheese, and then draw on this one. The lens tells you who would like it here."
    :ripe => "She's ripe enough to cut, whenever you want to see what your care has done inside."
    :last_call => "Six weeks are up, and she's as ripe as she'll get. It's time to cut her open."
  }
}
