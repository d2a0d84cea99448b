// The cheese that's down on the workbench, and how it's being shown.
import ./art/camera { Camera }
import ./art/easel { Sitting }
import ./art/look { Look, looks_of }
import ./keeper
import ./rules/recipes { Recipe }

pub var chosen = Recipe.blanche
pub live cheese = keeper.cellar.cheese(@chosen)
pub live camera = Camera(@cheese.pose)

// While days go by, the picture fades from yesterday's rind to today's.
var yesterday: List<Look>? = none
var dawn: F32 = 1

live looks_today = looks_of(@cheese)

live looks = if @yesterday is some(before) {
  look.blend(before, @looks_today, @dawn)
} else {
  @looks_today
}

pub live sitting = Sitting { looks: @looks, camera: @camera }

pub fn choose(recipe: Recipe) {
  @chosen = recipe
  @yesterday = none
}

pub action pass_days(count: Int) {
  skip if running

  for _ in 0..count {
    if not keeper.cellar.allows(:wait_a_day) { break }
    @yesterday = @looks_today
    @dawn = 0
    keeper.perform(:wait_a_day)
    await glide(if count == 1 { 700ms } else { 350ms }, progress => @dawn = progress)
  }

  @yesterday = none
}

pub fn prefers_stillness() -> Bool { Window.matches_media("(prefers-reduced-motion: reduce)") }

// Calls `show` at each frame, with a progress that ends at 1.
fn glide(time: Duration, show: fn(F32)) {
  start = await Window.next_frame()
  while not prefers_stillness() {
    progress = (await Window.next_frame() - start) / F64(time.ms())
    if progress >= 1 { break }
    show(F32(progress))
  }

  show(1)
}
