// What "Keep her turned" promises. Like promises.stet, it has only proofs.
import ./cellar { Cellar, Deed, applied, grown, readied }
import ./cube { Face, middle_of }
import ./paste { last_day }
import ./promises { is_ripening }
import ./recipes { Recipe }

// Working a switch sets it, and changes no cheese, nor the brush or the day.
pub proof fn a_switch_only_switches(cellar: Cellar, recipe: Recipe, is_on: Bool) {
  spec after = applied(cellar, :keep_turned(recipe, is_on))
  claim after.cheeses == cellar.cheeses and after.brush == cellar.brush and after.day == cellar.day
  claim cellar.cheese(recipe).is_cut or after.keeps_turned(recipe) == is_on
}

// For how many days running one of her own faces has lain on the board. This goes by how each wait
// left her, and not by what the paste has recorded.
spec fn days_running(seed: u32, deeds: [Deed], recipe: Recipe, face: Face) -> Int {
  claim result >= 0

  last = deeds.last() else return 0
  earlier = deeds[..deeds.size - 1]
  before = days_running(seed, earlier, recipe, face)
  if last != :wait_a_day or not is_ripening(grown(seed, earlier), recipe) { return before }
  if grown(seed, deeds).cheese(recipe).pose.underside() == face { before + 1 } else { 0 }
}

proof fn the_paste_has_the_days_running(seed: u32, deeds: [Deed], recipe: Recipe, face: Face) {
  spec cheese = grown(seed, deeds).cheese(recipe)
  spec run = days_running(seed, deeds, recipe, face)
  claim run <= cheese.age()
  claim every day in cheese.age() - run..cheese.age() {
    cheese.paste.rings[day].layers[middle_of(face).index()].was_on_board
  }

  claim run == cheese.age()
    or not cheese.paste.rings[cheese.age() - run - 1].layers[middle_of(face).index()].was_on_board

  if deeds.size > 0 {
    the_paste_has_the_days_running(seed, deeds[..deeds.size - 1], recipe, face)
  }
}

proof fn one_face_lies_at_a_time(seed: u32, deeds: [Deed], recipe: Recipe, a: Face, b: Face) {
  claim a == b
    or days_running(seed, deeds, recipe, a) == 0
    or days_running(seed, deeds, recipe, b) == 0

  if deeds.size > 0 {
    one_face_lies_at_a_time(seed, deeds[..deeds.size - 1], recipe, a, b)
  }
}

// After any history, a wait tips her once if her switch is on and the face on the board has had the
// last three days there, and otherwise leaves her lying as she is.
pub proof fn she_is_tipped_just_when_due(seed: u32, deeds: [Deed], recipe: Recipe) {
  spec cellar = grown(seed, deeds)
  spec pose = cellar.cheese(recipe).pose
  spec is_due = is_ripening(cellar, recipe)
    and cellar.keeps_turned(recipe)
    and days_running(seed, deeds, recipe, pose.underside()) >= 3
  claim applied(cellar, :wait_a_day).cheese(recipe).pose
    == if is_due { pose.after(:tip) } else { pose }

  the_paste_has_the_days_running(seed, deeds, recipe, pose.underside())
}

// No day that passes while her switch is on is a face's fourth in a row on the board.
pub proof fn no_face_lies_a_fourth_day(seed: u32, deeds: [Deed], recipe: Recipe, face: Face) {
  require deeds.last() == Deed.wait_a_day

  spec earlier = deeds[..deeds.size - 1]
  spec cellar = grown(seed, earlier)

  require is_ripening(cellar, recipe) and cellar.keeps_turned(recipe)

  claim days_running(seed, deeds, recipe, face) <= 3

  she_is_tipped_just_when_due(seed, earlier, recipe)
  one_face_lies_at_a_time(seed, earlier, recipe, face, cellar.cheese(recipe).pose.underside())
}

// Until her switch is first turned on, no wait turns her.
pub proof fn she_is_left_alone_unless_asked(seed: u32, deeds: [Deed], recipe: Recipe) {
  require every deed in deeds { deed != :keep_turned(recipe, true) }

  spec cellar = grown(seed, deeds)
  claim not cellar.keeps_turned(recipe)
  claim cellar.pose_for_the_day(recipe) == cellar.cheese(recipe).pose

  if deeds.size > 0 {
    she_is_left_alone_unless_asked(seed, deeds[..deeds.size - 1], recipe)
  }
}

// A second cellar, whose visitor never works a switch. Before each wait he tips by hand the cheeses
// that this history's cellar is about to tip.
spec fn grown_by_hand(seed: u32, deeds: [Deed]) -> Cellar {
  last = deeds.last() else return Cellar(seed)
  earlier = deeds[..deeds.size - 1]
  done_by_hand(grown_by_hand(seed, earlier), grown(seed, earlier), last)
}

spec fn done_by_hand(by_hand: Cellar, cellar: Cellar, deed: Deed) -> Cellar {
  match deed {
    :keep_turned(_, _) => by_hand
    :wait_a_day if cellar.day < last_day => applied(all_tipped(by_hand, cellar), deed)
    else => applied(by_hand, deed)
  }
}

spec fn all_tipped(by_hand: Cellar, cellar: Cellar) -> Cellar {
  one = tipped(by_hand, cellar, :blanche)
  two = tipped(one, cellar, :marigold)
  three = tipped(two, cellar, :indigo)
  tipped(three, cellar, :foundling)
}

spec fn tipped(by_hand: Cellar, cellar: Cellar, recipe: Recipe) -> Cellar {
  opaque

  claim result.brush == by_hand.brush and result.day == by_hand.day
  claim every other: Recipe { result.keeps_turned(other) == by_hand.keeps_turned(other) }
  claim every other: Recipe {
    other == recipe or result.cheese(other) == by_hand.cheese(other)
  }

  claim if by_hand.cheese(recipe) == cellar.cheese(recipe) {
    result.cheese(recipe) == readied(cellar, recipe)
  }

  if cellar.owes_a_tip(recipe) { applied(by_hand, :turn(recipe, :tip)) } else { by_hand }
}

// Whether it has the same cheeses, brush and day as that cellar, with no switch on.
spec fn keeps_up(by_hand: Cellar, cellar: Cellar) -> Bool {
  by_hand.cheeses == cellar.cheeses
    and by_hand.brush == cellar.brush
    and by_hand.day == cellar.day
    and every recipe: Recipe { not by_hand.keeps_turned(recipe) }
}

proof fn the_tips_by_hand(by_hand: Cellar, cellar: Cellar, recipe: Recipe) {
  require keeps_up(by_hand, cellar)

  spec ready = all_tipped(by_hand, cellar)
  claim ready.brush == cellar.brush and ready.day == cellar.day
  claim not ready.keeps_turned(recipe) and readied(ready, recipe) == readied(cellar, recipe)

  prove ready.cheese(recipe) == readied(cellar, recipe)
}

proof fn a_wait_after_the_tips(ready: Cellar, cellar: Cellar) {
  require ready.brush == cellar.brush and ready.day == cellar.day and cellar.day < last_day
  require every recipe: Recipe {
    not ready.keeps_turned(recipe) and readied(ready, recipe) == readied(cellar, recipe)
  }

  claim keeps_up(applied(ready, :wait_a_day), applied(cellar, :wait_a_day))

  prove every berth in 0..4 {
    applied(ready, :wait_a_day).cheeses[berth] == applied(cellar, :wait_a_day).cheeses[berth]
  }
}

proof fn one_deed_by_hand(by_hand: Cellar, cellar: Cellar, deed: Deed) {
  require keeps_up(by_hand, cellar)
  claim keeps_up(done_by_hand(by_hand, cellar, deed), applied(cellar, deed))

  if deed == :wait_a_day and cellar.day < last_day {
    the_tips_by_hand(by_hand, cellar, :blanche)
    the_tips_by_hand(by_hand, cellar, :marigold)
    the_tips_by_hand(by_hand, cellar, :indigo)
    the_tips_by_hand(by_hand, cellar, :foundling)
    a_wait_after_the_tips(all_tipped(by_hand, cellar), cellar)
  } else {
    prove every recipe: Recipe {
      done_by_hand(by_hand, cellar, deed).cheese(recipe) == applied(cellar, deed).cheese(recipe)
    }
  }
}

// After any history the two have the very same cheeses, down to each patch and ring.
pub proof fn the_cellar_tips_as_a_hand_would(seed: u32, deeds: [Deed]) {
  claim keeps_up(grown_by_hand(seed, deeds), grown(seed, deeds))

  if deeds.last() is some(last) {
    earlier = deeds[..deeds.size - 1]
    the_cellar_tips_as_a_hand_would(seed, earlier)
    one_deed_by_hand(grown_by_hand(seed, earlier), grown(seed, earlier), last)
  }
}
