// The cheese that's down on the workbench, and how it's being shown.
import shading { Vec2, Vec3, mix, smoothstep }
import ./art/camera { Camera, quarter_turn, resting_yaw }
import ./art/look { Look, looks_of }
import ./art/overlay { Overlay }
import ./art/painter { Cut, Sitting, cut_of }
import ./art/probe { paste_under }
import ./gaze
import ./keeper { Batch }
import ./motion { glide }
import ./rules/places { Place }
import ./rules/pose { Pose, Turn }
import ./rules/recipes { Recipe }

pub var overlay = Overlay.rind
pub live cheese = keeper.cellar.cheese(gaze.chosen)
pub live is_kept_turned = keeper.cellar.keeps_turned(gaze.chosen)

// How far the board is spun. Whichever side is nearest to the visitor counts as the front.
pub var yaw = resting_yaw

// A turn takes effect at once, and these are what's left of its animation.
var swing: F32 = 0
var roll: F32 = 0

pub live camera = Camera(@cheese.pose, yaw: @yaw + @swing, roll: @roll)

// This sees the cheese by the sides that its faces are on now, as the visitor's hand does.
pub live visitor = Camera(Pose {}, yaw: @yaw)
pub live is_settling = @swing != 0 or @roll != 0

// While days go by, the picture fades from yesterday's rind to today's.
var yesterday: List<Look>? = none
var dawn: F32 = 1

pub live looks_today = looks_of(@cheese)

live looks = if @yesterday is some(before) {
  look.blend(before, @looks_today, @dawn)
} else {
  @looks_today
}

// How far in front of a cut cheese's center the slice is, as a percentage of the way to the rind.
pub var slice_at = 0.0

live halved = cut_of(@cheese)

pub live cut = @halved.map(half => Cut { ..half, knife: half.knife.slid_to(@slice_at) })

// The point of the paste that the lens is on.
pub live probed = paste_at(gaze.probe)

pub fn paste_at(at: Vec2) -> Vec3? { paste_under(@camera, try @cut, at) }

pub live sitting = Sitting {
  looks: @looks,
  camera: @camera,
  overlay: if @cheese.is_cut { :rind } else { @overlay },
  cut: @cut,
}

pub fn show(choice: Overlay) { @overlay = choice }

pub fn choose(recipe: Recipe) {
  gaze.choose(recipe)
  set_down()
}

// The chosen cheese begins at rest, with nothing left of the last one's animations.
fn set_down() {
  @yesterday = none
  show_turn.stop()
  cut_open.stop()
  @slice_at = 0
  @yaw = if @cheese.is_cut { slicing_yaw } else { resting_yaw }
  @swing = 0
  @roll = 0
}

// The quarter turns of swing and of roll that take a cheese back to where it lay before.
table undoing(turn: Turn) -> (F32, F32) {
  :spin_left  => (-1, 0)
  :spin_right => (1, 0)
  :tip        => (0, 1)
  :flip       => (0, 2)
}

pub fn turn_cheese(turn: Turn) {
  // A cut cheese can't be turned, but a spin swings her board a little, as a drag does.
  if @cheese.is_cut { return spin_by(-undoing(turn).0 * quarter_turn / 8) }
  keeper.perform(:turn(gaze.chosen, turn))
  show_turn(turn)
}

action show_turn(turn: Turn) {
  restart if running

  @swing = 0
  @roll = 0
  (swings, rolls) = undoing(turn)
  await glide(if turn == :flip { 800ms } else { 500ms }, progress => {
    left_to_go = smoothstep(1, 0, progress) * quarter_turn
    @swing = swings * left_to_go
    @roll = rolls * left_to_go
  })
}

pub fn spin_by(angle: F32) {
  @yaw += angle

  // A cut face stays toward the visitor.
  if @cheese.is_cut { @yaw = @yaw.clamp(-0.7, 0.7) }
  while @yaw.abs() > quarter_turn / 2 {
    keeper.perform(:turn(gaze.chosen, if @yaw > 0 { :spin_left } else { :spin_right }))
    @yaw -= quarter_turn * @yaw.sign()
  }
}

pub fn keep_turned(is_on: Bool) { keeper.perform(:keep_turned(gaze.chosen, is_on)) }

pub fn move_to(place: Place) { keeper.move_cheese(gaze.chosen, place) }

const slicing_yaw: F32 = 0.2

// The knife shaves its way in from the front, through each day of that face in turn.
pub action cut_open() {
  restart if running

  keeper.perform(:cut(gaze.chosen))
  from = @yaw
  await glide(2.5s, progress => {
    @yaw = mix(from, slicing_yaw, smoothstep(0, 0.3, progress))
    @slice_at = F64(smoothstep(1, 0, progress)) * 100
  })
}

pub fn slice(percent: F64) {
  cut_open.stop()
  @slice_at = percent
}

pub fn pass_days(count: Int) { ripen(keeper.batch, count) }

action ripen(batch: Batch, count: Int) {
  queue if running

  for _ in 0..count {
    if not keeper.try_to_resume(batch) { break }
    if not keeper.cellar.allows(:wait_a_day) { break }
    @yesterday = @looks_today
    pass_a_day()
    await glide(if count == 1 { 700ms } else { 350ms }, progress => @dawn = progress)
  }

  @yesterday = none
}

fn pass_a_day() {
  tipped = Recipe.all.filter(recipe => keeper.cellar.owes_a_tip(recipe))
  keeper.perform(:wait_a_day)
  gaze.follow_tips(tipped)
  if tipped.has(gaze.chosen) { show_turn(:tip) }
}

pub fn start_over() {
  ripen.stop()
  keeper.start_new_batch()
  gaze.start_over()
  set_down()
}
