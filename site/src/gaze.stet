// What the visitor is looking at: which cheese, and where the lens is on her. Nothing moves the
// lens but the functions here.
import shading { Vec2, vec2 }
import ./rules/cube { Spot }
import ./rules/pose { Pose }
import ./rules/recipes { Recipe }

// A spot here is named by the side that it's on now. So the lens keeps its place in the picture
// when a cheese is turned by hand, or by another window.
pub type Aim {
  spot: Spot = cube.middle_of(:front),

  // Where it was on each cheese that has been put back since the visitor last pointed at a rind.
  spots_left: Map<Recipe, Spot> = Map(),

  // On a cut face it reads a ring instead, at this point of the picture.
  probe: Vec2 = vec2(0.5, 0.25),
}

pub var chosen = Recipe.blanche
pub var aim = Aim {}
pub live spot = @aim.spot
pub live probe = @aim.probe

pub fn point_at_rind(to: Spot) {
  @aim.spot = to
  @aim.spots_left.clear()
}

pub fn point_at_slice(to: Vec2) { @aim.probe = to }

// The lens goes back to where it was left on her, or else keeps its place in the picture.
pub fn choose(recipe: Recipe) {
  @aim.spots_left[@chosen] = @aim.spot
  @chosen = recipe
  @aim.spot = @aim.spots_left.swap_remove(recipe) else return
}

// The cellar has tipped these. The lens goes round with its patch on each, on show or not, to read
// what was forecast for it.
pub fn follow_tips(tipped: [Recipe]) {
  tip = Pose {}.after(:tip)
  if tipped.has(@chosen) { @aim.spot = tip.seen_spot(@aim.spot) }
  for recipe in tipped {
    if edit @aim.spots_left.get(recipe) is some(left) { left = tip.seen_spot(left) }
  }
}

// A new batch has none of the patches that the lens was left on.
pub fn start_over() {
  @aim.spots_left.clear()
  choose(:blanche)
}

// What looked like pointing has turned out to be something else.
pub fn go_back_to(earlier: Aim) { @aim = earlier }
