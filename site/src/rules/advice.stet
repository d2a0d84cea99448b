// The one thing that's most worth telling a visitor about a cheese.
import ./cheese { Cheese }
import ./cube { middle_of, spot_count }
import ./kinds { Kind, visible }
import ./paste { last_day }

pub type Advice =
  | wait
  | sweetening
  | turn(days: Int)
  | salt_the_fur
  | wash_the_smear
  | mites
  | try_the_brush
  | ripe
  | last_call

pub fn advice_for(cheese: Cheese) -> Advice {
  if cheese.age() == 0 { return :wait }
  if cheese.age() == last_day { return :last_call }
  if days_unturned(cheese) >= 5 { return :turn(days_unturned(cheese)) }
  if cheese.age() < 14 and cheese.rind.patches.all(patch => patch.life.cover() < visible) {
    return :sweetening
  }

  if cheese.age() >= 32 { return :ripe }
  if is_widespread(cheese.rind.patches.count(patch => patch.life.ruler() == :mites)) {
    return :mites
  }

  if is_widespread(cheese.rind.patches.count(patch => patch.life.ruler() == :fur)) {
    return :salt_the_fur
  }

  parched = cheese.rind.patches.count(
    patch => patch.life.ruler() == :orange
      and patch.climate.moisture < Kind.orange.moisture.low + 40
  )
  if is_widespread(parched) { :wash_the_smear } else { :try_the_brush }
}

fn is_widespread(patches: Int) -> Bool { patches > spot_count / 20 }

// How long the face that's against the board has been there.
fn days_unturned(cheese: Cheese) -> Int {
  underside = middle_of(cheese.pose.underside()).index()
  last_in_air = cheese.paste.rings.find_last_where(ring => not ring.layers[underside].was_on_board)
  cheese.age() - 1 - (last_in_air else -1)
}

pub fn Advice.words(self) -> Text {
  match self {
    :wait => "A fresh curd is too sour for anything but yeast. Wait a few days, and see what settles on it."
    :sweetening =>
      "Yeast comes first and eats the acid. Once the rind is sweet, molds and smears can move in."
    :turn(days) => "One face has lain damp and airless on the board for {days} days. Tip her over to let it breathe."
    :salt_the_fur =>
      "That gray is cat's fur, which likes a wet, bland rind. A little salt will see it off."
    :wash_the_smear => "Her orange smear is getting dry. Wash her with brine to keep it going."
    :mites =>
      "Mites are grazing on her molds. Wash them off, or lend some to another cheese by the brush."
    :try_the_brush =>
      "Brush another cheese, and then draw on this one. The lens tells you who would like it here."
    :ripe => "She's ripe enough to cut, whenever you want to see what your care has done inside."
    :last_call => "Six weeks are up, and she's as ripe as she'll get. It's time to cut her open."
  }
}
