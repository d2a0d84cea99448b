import shading { rgb, vec3 }
import test_tabs { BrowserTab, css, wait }
import ../art/camera { Camera, knife_step }
import ../art/slice { Strata, rim_width, strata_of }
import ../art/specimen { all_poses, diet_of, specimen_deeds, target_in_cellar, tool_like }
import ../helpers { colors_near, cut_open, is_orange, leave_for, open_after, open_cellar, point_at }
import ../rules/cellar { Deed }
import ../rules/cube { Face }
import ../rules/pose { Pose }
import ../rules/samples { after, days }
import ../rules/tools { Tool }

with test_tabs

// The different things that the core sample says, as the pointer goes down from the slice's top.
fn readings(tab: BrowserTab) -> List<Text> {
  var seen = List<Text>()
  for step in 0..28 {
    point_at(tab, 0.5, 0.205 + F64(step) * 0.001)
    reading = tab.texts(css(".reading"))[0]
    if not seen.has(reading) { seen.push(reading) }
  }

  seen
}

test "the slice and the diary tell what was done on each day" {
  set_time_limit(120s)
  tab = open_cellar()
  tab.click("Flip")
  leave_for(tab, "Wait a day")
  tab.click("Flip")
  tab.click("Wash")
  tab.click("Wash all over")
  leave_for(tab, "3 days")
  cut_open(tab)

  expect tab.texts(css(".diary li")) == ["Day 0 Turned.", "Day 1 Yeast appeared. Turned. Washed."]
  expect tab.texts(css(".tasting h2")) == ["A young, wrinkled rind"]
  expect tab.texts(css(".facts")) == ["Cut after 4 days, 4% ripe"]
  expect readings(tab).filter(reading => reading.starts_with("Day")) == [
    "Day 0. Ripened against the board.",
    "Day 1. Ripened under a bare rind. Washed.",
    "Day 2. Ripened under a bare rind.",
    "Day 3. Ripened under yeast.",
  ]
  expect tab.count(css(".bands span")) == 4 and tab.count(css(".bands .washed")) == 1
}

test "care on the day of the cut is the core sample's last layer" {
  set_time_limit(120s)
  tab = open_cellar()
  leave_for(tab, "Wait a day")
  tab.click("Salt")
  tab.click("Salt all over")
  cut_open(tab)
  expect tab.count(css(".bands span:last-child .salted")) == 1
  expect readings(tab).filter(reading => reading.starts_with("Day"))
    == ["Day 0. Ripened under a bare rind.", "Day 1. The day of the cut. Salted."]
  expect tab.texts(css(".facts")) == ["Cut after 1 day, 1% ripe"]
}

test "the card doesn't praise a cheese that was never turned" {
  set_time_limit(120s)
  tab = open_after(days(21))
  tab.click("Indigo")
  cut_open(tab)
  notes = tab.texts(css(".notes"))[0]
  expect notes.ends_with(". It's lopsided, since one face lay on the board for 21 of its 21 days.")
  expect not notes.contains("evenly")
}

test "Foundling's card tells her rind, her age and her taste, at two weeks and at six" {
  set_time_limit(120s)
  weeks = each(2, 6)
  tab = open_after([])
  for _ in 0..weeks { leave_for(tab, "A week") }
  tab.click("Foundling")
  cut_open(tab)
  expect tab.texts(css(".tasting h2, .facts, .notes"))
    == if weeks == 2 {
      [
        "A bloomy rind",
        "Cut after 14 days, 15% ripe",
        "It tastes of mushrooms and cream, and then of hay and damp earth. A thin creamline wraps a big chalky heart. It's lopsided, since one face lay on the board for 14 of its 14 days.",
      ]
    } else {
      [
        "A harlequin rind",
        "Cut after 42 days, 65% ripe",
        "It tastes of hazelnut and lemon peel, and then of mushrooms and cream. It's soft almost to the heart, so bring a spoon. It's lopsided, since one face lay on the board for 42 of its 42 days.",
      ]
    }
}

test "a fresh curd has nothing to tell, and its picture can be saved" {
  tab = open_cellar()
  cut_open(tab)
  expect tab.texts(css(".facts")) == ["Cut after 0 days, 0% ripe"]
  expect tab.is_visible("This is chalk that ripening never reached.")
  expect tab.is_visible("Nothing had time to leave a mark.")
  tab.click("Save the picture")
  wait(1s)
  expect tab.downloads().map(file => file.name) == ["blanche.png"]
}

// Slides the knife to the top of one day's layer under a face's dabs, and points at it. The
// painter's tests check where the layers lie, so this asks the strata for that.
fn point_under(tab: BrowserTab, strata: Strata, pose: Pose, face: Face, day: Size) -> (F64, F64) {
  shares = List.filled_by(500, step => 1 - rim_width - F32(step) * 0.0002)
  top = shares.first_where(share => strata.day_at(target_in_cellar(Pose {}, face) * share) == day)
    else panic("day {day} has no layer")
  point = target_in_cellar(pose, face) * (top - 0.0013)
  percent = (F64(point.z) * 100 / knife_step).round() * knife_step
  tab.type("Where to slice", "{percent}")
  at = Camera(Pose {}).project(vec3(point.x, point.y, F32(percent / 100)))
  point_at(tab, F64(at.x), F64(at.y))
  (F64(at.x), F64(at.y))
}

test "the core sample and the canvas have each face's own days, in every pose" {
  set_time_limit(10m)
  pose = all_poses()[each(0..24)]
  deeds = specimen_deeds(pose)
  strata = strata_of(after(deeds).cheese(:blanche))
  tab = open_after(deeds)
  for face in Face.all {
    diet = diet_of(face)
    (x, y) = point_under(tab, strata, pose, face, diet.washed)
    expect tab.count(css(".bands span")) == 6 and tab.count(css(".bands i")) == 3
    expect tab.count(css(".bands span:nth-child({diet.washed + 1}).is-current .washed")) == 1
    expect tab.count(css(".bands span:nth-child({diet.salted + 1}) .salted")) == 1
    expect tab.count(css(".bands span:nth-child({diet.brushed + 1}) .brushed")) == 1
    reading = tab.texts(css(".reading"))[0]
    expect reading.starts_with("Day {diet.washed}. Ripened under")
      and reading.ends_with(". Washed.")

    // The knife lays the front's wash line open, so that it's wider than a pixel.
    if face == pose.front {
      expect colors_near(tab, "#portrait", x, y, spacing: 0.003).all(color => is_orange(color))
    }
  }
}

// The tool that the canvas shows, if any, at each of 100 points along the middle of a day's ring,
// under the top of a cheese that has just been cut.
fn marks_along(tab: BrowserTab, strata: Strata, day: Size) -> List<Tool?> {
  size = tab.bounding_box(css("#portrait")).width
  List.filled_by(100, step => {
    column = List.filled_by(500, down => vec3(F32(step - 50) / 100, 1 - F32(down) / 1000, 0))
    ring = column.filter(point => strata.day_at(point) == day)
    at = Camera(Pose {}, yaw: 0.2).project(ring[ring.size / 2])
    color = tab.color_at(css("#portrait"), F64(at.x) * size, F64(at.y) * size)
    tool_like(rgb(F32(color.r), F32(color.g), F32(color.b)))
  })
}

test "a wash shows in its ring, even if salt and the brush were used that day" {
  set_time_limit(120s)
  care = [(8, [Tool.cloth][..]), (12, Tool.all[..]), (16, [Tool.salt, :brush][..])]
  var deeds = List<Deed>()
  for today in 0..24 {
    for (day, tools) in care {
      if day == today {
        deeds += tools.map(tool => Deed.tend(:blanche, tool, :all_over))
      }
    }

    deeds.push(:wait_a_day)
  }

  strata = strata_of(after(deeds).cheese(:blanche))
  tab = open_after(deeds)
  cut_open(tab)
  wait(1s)
  for (day, tools) in care {
    marks = marks_along(tab, strata, day)
    expect (day, Tool.all.filter(tool => marks.has(tool))) == (day, tools)
    expect (day, Tool.all.filter(tool => marks.count(mark => mark == tool) >= 10)) == (day, tools)
  }
}

test "the slice is shown and saved at the sizes that art/legibility.tests tries" {
  tab = open_cellar()
  cut_open(tab)
  tab.click("Save the picture")
  wait(1s)
  expect tab.attribute(css("#portrait"), "width") == "1100"
  expect tab.bounding_box(css("#portrait")).width >= 734

  // That's where a PNG has its width.
  expect tab.downloads()[0].body.be32(16) == 1400
}

test "the rings, the strip and the diary tell where she was kept" {
  set_time_limit(120s)
  visits: List<(Int, Deed)> = [
    (3, :move(:indigo, :damp_box)),
    (5, :turn(:indigo, :tip)),
    (5, :move(:indigo, :drying_room)),
    (8, :move(:indigo, :damp_box)),
    (8, :move(:indigo, :drying_room)),
    (10, :move(:indigo, :open_shelf)),
  ]
  var deeds = List<Deed>()
  for today in 0..12 {
    deeds += visits.filter(visit => visit.0 == today).map(visit => visit.1)
    deeds.push(:wait_a_day)
  }

  // Salt gives the day of the cut a ring of its own.
  is_salted = each(false, true)
  if is_salted { deeds.push(:tend(:indigo, :salt, :all_over)) }
  tab = open_after(deeds)
  tab.click("Indigo")
  tab.click("Damp box")
  cut_open(tab)
  expect tab.texts(css(".diary li")) == [
    "Day 1 Yeast appeared.",
    "Day 3 Moved to the damp box.",
    "Day 5 Blue mold appeared. Moved to the drying room. Turned.",
    "Day 10 Moved to the open shelf.",
    if is_salted {
      "Day 12 Moved to the damp box. Salted."
    } else {
      "Day 12 Moved to the damp box."
    },
  ]

  // The arrow keys go from the top of the slice down through every ring.
  point_at(tab, 0.5, 0.207)
  var endings = Map<Text, Text>()
  for _ in 0..30 {
    (_, place) = tab.texts(css(".reading"))[0].cut_text(" In ")
    for day in tab.texts(css(".reading b")) { endings[day] = place else "" }
    tab.press_in(css(".easel"), "down")
  }

  (box, room) = ("the damp box.", "the drying room.")
  expect endings.keys() == List.filled_by(if is_salted { 13 } else { 12 }, day => "Day {day}.")
  expect endings.values()[..12] == ["", "", "", box, box, room, room, room, room, room, "", ""]
  expect endings.values()[12..].all(ending => ending == "")

  // Each day of the strip lies under its own band, and is styled as its place is in the key.
  expect tab.texts(css(".strip-key li")) == ["Open shelf", "Drying room", "Damp box"]
  (strip, bands) = (tab.bounding_boxes(css(".strip i")), tab.bounding_boxes(css(".bands span")))
  expect strip.size == 12
  for day, line in [1, 1, 1, 3, 3, 2, 2, 2, 2, 2, 1, 1] {
    expect tab.attribute(css(".strip i:nth-child({day + 1})"), "class")
      == tab.attribute(css(".strip-key li:nth-child({line}) i"), "class")
    expect (strip[day].x, strip[day].width) == (bands[day].x, bands[day].width)
  }
}
