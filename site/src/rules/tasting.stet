// What a cheese tastes like, going by what has ripened its paste.
import ./cheese { Cheese }
import ./cube { Face, Spot, spot_count, spots_on_face }
import ./kinds { Kind, full }
import ./paste { Paste }

// `ripeness` is the average depth of the ripened paste, as a percentage of the way to the heart.
pub data Tasting { style: Text, notes: List<Text>, ripeness: Int }

table style_of(kind: Kind) -> Str {
  :yeast  => "A young, wrinkled rind"
  :white  => "A bloomy rind"
  :orange => "A washed rind"
  :blue   => "A blue coat"
  :fur    => "A wild gray tomme"
  :mites  => "A mite-worked rind"
}

table flavor_of(kind: Kind) -> Str {
  :yeast  => "bread dough and pear"
  :white  => "mushrooms and cream"
  :orange => "bacon and the barnyard"
  :blue   => "black pepper and wet stone"
  :fur    => "hay and damp earth"
  :mites  => "hazelnut and lemon peel"
}

table texture_at(ripeness: Int) -> Str {
  0..=9   => "It's chalky and sharp right through."
  10..=34 => "A thin creamline wraps a big chalky heart."
  35..=64 => "It's silky, around a small chalky heart."
  else    => "It's soft almost to the heart, so bring a spoon."
}

// Whether that face lay on the board for more than two thirds of her days.
spec fn is_left_lying(cheese: Cheese, face: Face) -> Bool {
  3 * cheese.paste.days_on_board(face) > 2 * cheese.age()
}

pub fn taste(cheese: Cheese) -> Tasting {
  claim every face: Face {
    if is_left_lying(cheese, face) {
      not result.notes.has("It has ripened evenly from all six faces.")
    }
  }

  claim if cheese.age() >= 7 and any face: Face { is_left_lying(cheese, face) } {
    any face: Face {
      is_left_lying(cheese, face)
        and result.notes.has(
          "It's lopsided, since one face lay on the board for {cheese.paste.days_on_board(face)} of its {cheese.age()} days."
        )
    }
  }

  claim if cheese.age() >= 7 and every face: Face { not is_left_lying(cheese, face) } {
    result.notes.has("It has ripened evenly from all six faces.")
      or result.notes.has("It's lopsided, since one face ripened far less than another.")
  }

  depths = Face.all.map(face => average_depth(cheese.paste, face))
  ripeness = (depths.sum() * 100 + 3 * full) / (6 * full)
  makers = makers_of(cheese.paste)
  var notes: List<Text> = [flavor(makers), texture_at(ripeness)]
  if cheese.age() >= 7 { notes.push(evenness(cheese, depths)) }
  if cheese.rind.patches.sum(patch => patch.climate.salt) > 700 * spot_count {
    notes.push("It's fiercely salty.")
  }

  Tasting { style: style(makers), notes, ripeness }
}

fn average_depth(paste: Paste, face: Face) -> Int {
  var total = 0
  for index in Int(face) * spots_on_face..(Int(face) + 1) * spots_on_face {
    total += paste.depth_under(index)
  }

  total / spots_on_face
}

// The kinds that ripened a twelfth of the paste or more, with the busiest first. Yeast is on every
// cheese, so it only counts when it's alone.
fn makers_of(paste: Paste) -> List<Kind> {
  work = Kind.all.map(
    kind => paste.rings.sum(ring => ring.layers.sum(layer => if layer.ruler == kind {
      Int(layer.thickness)
    } else {
      0
    }))
  )
  makers =
    Kind.all.filter(kind => 12 * work[Int(kind)] > work.sum()).sorted_by(kind => -work[Int(kind)])
  if makers.size > 1 { makers.filter(kind => kind != :yeast) } else { makers }
}

fn style(makers: [Kind]) -> Text {
  if makers.size >= 3 { return "A harlequin rind" }
  style_of(makers.first() else return "A fresh curd")
}

fn flavor(makers: [Kind]) -> Text {
  match makers {
    [] => "It tastes of milk and lemon."
    [only] => "It tastes of {flavor_of(only)}."
    [first, second, ..] => "It tastes of {flavor_of(first)}, and then of {flavor_of(second)}."
  }
}

// Under a slow rind the depths stay close however she lies, so the days on the board come first.
fn evenness(cheese: Cheese, depths: [Int]) -> Text {
  for face in Face.all {
    days = cheese.paste.days_on_board(face)
    if 3 * days > 2 * cheese.age() {
      return "It's lopsided, since one face lay on the board for {days} of its {cheese.age()} days."
    }
  }

  is_even = depths.all(depth => 5 * depth >= 3 * (depths.max() else 0))
  if is_even {
    "It has ripened evenly from all six faces."
  } else {
    "It's lopsided, since one face ripened far less than another."
  }
}
