import test_tabs { BrowserTab, TestColor, css, wait }
import ../helpers {
  colors_near, drag, is_orange, leave_for, open_after, open_cellar, point_at, stored_logbook,
}
import ../rules/cellar { Deed }
import ../rules/samples { due_a_tip }

with test_tabs

fn ripe_marigold() -> BrowserTab {
  tab = open_cellar()
  tab.click("Marigold")
  leave_for(tab, "A week")
  leave_for(tab, "A week")
  tab
}

fn top_colors(tab: BrowserTab) -> List<TestColor> { colors_near(tab, "#portrait", 0.5, 0.2) }

fn shelf_colors(tab: BrowserTab) -> List<TestColor> {
  colors_near(tab, "[aria-label=Marigold] canvas", 0.5, 0.55, spacing: 0.1)
}

test "a cheese starts plain white" {
  tab = open_cellar()
  expect top_colors(tab).all(color => color.r > 220 and color.g > 215 and color.b > 195)
}

test "flipping shows the face that lay on the board, where no smear has grown" {
  set_time_limit(120s)
  tab = ripe_marigold()
  before = top_colors(tab)
  expect before.count(color => is_orange(color)) >= 3
  tab.click("Flip")
  expect not top_colors(tab).any(color => is_orange(color))
  tab.click("Tip")
  tab.click("Tip")
  expect top_colors(tab) == before
}

test "a drag to the left spins the cheese as the button does" {
  set_time_limit(120s)
  tab = ripe_marigold()
  before = shelf_colors(tab)
  drag(tab, (0.7, 0.5), (0.3, 0.5))
  expect shelf_colors(tab) != before
  tab.click("Spin right")
  expect shelf_colors(tab) == before
}

// The place that a picture looks like, by its wall: dark stone, sunny plaster or blue-green glass.
fn scene_in(tab: BrowserTab, picture: Str) -> Text {
  wall = colors_near(tab, "{picture} .backdrop", 0.6, 0.4)

  // It's an average, since a point may fall on a drop's glint.
  (red, green, blue) =
    (wall.sum(color => color.r) / 9, wall.sum(color => color.g) / 9, wall.sum(color => color.b) / 9)
  if green > red + 20 { return "glass" }
  if red > 110 and red > blue + 40 { return "plaster" }
  if blue < red < 100 { "stone" } else { "{wall}" }
}

test "the scenery follows the chosen cheese, and each small picture has her own" {
  set_time_limit(120s)
  tab = open_cellar()
  expect scene_in(tab, ".stage") == "stone" and tab.count(css(".berth .backdrop")) == 0
  for (button, scene) in [("Damp box", "glass"), ("Drying room", "plaster")] {
    tab.click(button)
    expect [".stage", ".berth:first-child"].map(picture => scene_in(tab, picture)) == [scene, scene]
  }

  tab.click("Marigold")
  expect scene_in(tab, ".stage") == "stone" and scene_in(tab, ".berth:first-child") == "plaster"
  tab.press("1")
  tab.click("Open shelf")
  expect scene_in(tab, ".stage") == "stone" and tab.count(css(".berth .backdrop")) == 0
}

// Blanche is due a tip, and the page has its animations.
fn open_animated() -> BrowserTab {
  tab = open_after(due_a_tip(:blanche))
  tab.set_reduced_motion(false)
  tab.set_frame_rate(10)
  tab
}

fn new_deeds(tab: BrowserTab) -> List<Deed> { stored_logbook(tab).deeds[4..] }

// Drags across her middle from left to right, for a second.
fn rub(tab: BrowserTab) {
  point_at(tab, 0.3, 0.45)
  tab.pointer_down()
  for step in 1..=10 {
    wait(100ms)
    point_at(tab, 0.3 + F64(step) * 0.04, 0.45)
  }

  tab.pointer_up()
}

test "a rub that begins while she rolls salts her, and with no tool it spins her" {
  set_time_limit(120s)
  (button, deed) = each(
    ("Flip", Deed.turn(:blanche, :flip)),
    ("Tip", Deed.turn(:blanche, :tip)),
    ("Wait a day", Deed.wait_a_day),
  )
  tool = each("Salt", "Look")
  tab = open_animated()
  tab.click(tool)
  tab.click(button)
  wait(300ms)
  rub(tab)
  deeds = new_deeds(tab)
  if tool == "Look" {
    expect deeds == [deed, :turn(:blanche, :spin_right)]
  } else {
    expect deeds[0] == deed and deeds.size > 3
    expect deeds[1..].all(dab => dab is :tend(:blanche, :salt, _))
  }
}

test "at any moment of any turn, a drag with a tool is a stroke just if it begins on her picture" {
  set_time_limit(180s)
  key = each("q", "e", "t", "f")
  tab = open_animated()
  size = tab.bounding_box(css(".easel")).width
  var strokes = 0, spins = 0
  for trial in 0..12 {
    tab.press(["s", "w", "b"][trial % 3])
    tab.press(key)
    wait(100ms * (1 + trial % 4))

    // These points go round her outline, which swings in and out as she rolls. It's drawn roughly
    // then, so one that's within three pixels of it could count either way.
    angle = F64(trial) * 2.4
    (x, y) = (0.5 + 0.33 * angle.cos(), 0.44 + 0.33 * angle.sin())
    covered = [(-3.0, -3.0), (-3.0, 3.0), (3.0, -3.0), (3.0, 3.0)].count(
      ((dx, dy)) => tab.color_at(css("#portrait"), x * size + dx, y * size + dy).a == 255
    )
    known = stored_logbook(tab).deeds.size
    drag(tab, (x, y), (x + 0.4, y))
    deeds = stored_logbook(tab).deeds[known..]
    if covered == 4 {
      // She's still rolling, so there's no patch under the hand to leave anything on.
      expect deeds.is_empty()
      strokes += 1
    } else if covered == 0 {
      expect deeds == [Deed.turn(:blanche, :spin_right)]
      spins += 1
    }

    wait(1s)
  }

  expect strokes > 0 and spins > 0
}
