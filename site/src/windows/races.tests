// Windows that act at once, before they've heard from each other. No deed is lost.
import test_tabs { css, wait }
import ../helpers { day_shown, drag, gauges, messages, stored_logbook }
import ../rules/cellar { Deed, Logbook }
import ../rules/cube
import ../rules/luck
import ../rules/pose { Pose }
import ../rules/recipes { Recipe }
import ../rules/samples { after, days, due_a_tip }
import ./relay { Windows, open_windows }

with test_tabs

test "a day's wait in each of two windows at once passes two days, and tips her once" {
  set_time_limit(120s)
  three_days = due_a_tip(:blanche)
  var windows = open_windows(three_days)
  for number in 0..2 { windows.press(number, "d") }
  windows.settle()

  for number in 0..2 {
    tab = windows.tab(number)
    expect day_shown(tab) == "Day 5 of 42" and messages(tab).is_empty()
    expect stored_logbook(tab).deeds == three_days + [Deed.wait_a_day, :wait_a_day]
    expect stored_logbook(tab).replay().cheese(:blanche).pose.underside() == :front
    tab.reload()
    expect day_shown(tab) == "Day 5 of 42"
  }
}

test "a day's wait in each of three windows at once passes three days" {
  set_time_limit(120s)
  var windows = open_windows([], count: 3)
  for number in 0..3 { windows.act(number, tab => tab.click("Wait a day")) }
  expect windows.views.all(view => day_shown(view.tab) == "Day 1 of 42")
  windows.settle()

  expect_everywhere(windows, days(3))
  for view in windows.views { view.tab.reload() }
  expect_everywhere(windows, days(3))
}

test "salt that's rubbed on while a week passes in another window is kept, and so is the week" {
  set_time_limit(120s)
  var windows = open_windows([])
  windows.press(1, "3 s")
  windows.act(0, tab => tab.click("A week"))
  windows.act(0, _ => wait(500ms))
  windows.act(1, tab => drag(tab, (0.3, 0.5), (0.5, 0.5)))
  dabs = stored_logbook(windows.tab(1)).deeds
  expect dabs.size >= 5
  windows.settle()

  for number in 0..2 {
    tab = windows.tab(number)
    expect stored_logbook(tab).deeds == days(7) + dabs
    expect day_shown(tab) == "Day 7 of 42" and messages(tab).is_empty()
  }
}

type Move = wait_a_day | tip | dab | hear(count: Int) | close_and_reopen

// Opening a page is slow, so these are a few long histories, and not hundreds of short ones.
fn moves_from(seed: u32) -> List<(Int, Move)> {
  List.filled_by(24, at => {
    move: Move = match luck.draw(seed, at) {
      0..=199 => :wait_a_day
      200..=349 => :tip
      350..=499 => :dab
      500..=919 => :hear(1 + luck.draw(seed, at + 100) % 5)
      else => :close_and_reopen
    }

    (luck.draw(seed, -at - 1) / 500, move)
  })
}

test "however late each window hears of the other, every deed is kept once, in the order done" {
  set_time_limit(180s)
  seed = u32(each(0..8))
  var windows = open_windows([]), done = List<Deed>(), poses = [Pose {}; 2]
  for (number, move) in moves_from(seed) {
    // Each window tends a cheese of its own, so that the save tells whose deed is whose.
    (key, recipe) = (number + 1, Recipe.all[number])
    match move {
      :wait_a_day => {
        windows.press(number, "d")
        done.push(:wait_a_day)
      }
      :tip => {
        windows.press(number, "{key} t")
        done.push(:turn(recipe, :tip))
        poses[number] = poses[number].after(:tip)
      }
      :dab => {
        windows.press(number, "{key} s")
        windows.act(number, tab => tab.press_in(css(".easel"), "enter"))
        done.push(:tend(recipe, :salt, :around(poses[number].own_spot(cube.middle_of(:front)))))
      }
      :hear(count) => for _ in 0..count { windows.hear_one(number) }
      :close_and_reopen => {
        windows.close(number)
        windows.reopen(number)
      }
    }
  }

  // In half of the histories, neither window stays open for long enough to hear the rest.
  if seed % 2 == 1 {
    for number in 0..2 { windows.close(number) }
    for number in 0..2 { windows.reopen(number) }
  }

  windows.settle()
  expect_everywhere(windows, done)
}

// Each window has these deeds in its save, and shows what they grow.
fn expect_everywhere(windows: Windows, deeds: [Deed]) {
  cellar = after(deeds)
  for view in windows.views {
    expect stored_logbook(view.tab) == Logbook { seed: 5, deeds }
    expect day_shown(view.tab) == "Day {cellar.day} of 42" and messages(view.tab).is_empty()
    for berth, cheese in cellar.cheeses[..2] {
      view.tab.press("{berth + 1}")
      climate = cheese.rind.at(cheese.pose.own_spot(cube.middle_of(:front))).climate
      expect gauges(view.tab) == [climate.moisture, climate.salt, climate.acidity]
    }
  }
}
