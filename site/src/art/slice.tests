import shading { vec3 }
import ../rules/brush { Brush }
import ../rules/samples { after_six_weeks, aged }
import ./painter

test "the layers run inward from each face, day after day, with none left out" {
  strata = strata_of(aged(:marigold, 6))
  for side in cube.Face.all { expect days_met(strata, side) == [0, 1, 2, 3, 4, 5, none] }
}

fn days_met(strata: Strata, side: cube.Face) -> List<Size?> {
  var met = List<Size?>()
  for step in 0..500 {
    day = strata.day_at(camera.direction_of(side) * (1 - F32(step) / 500))
    if not met.has(day) { met.push(day) }
  }

  met
}

test "a cheese that's cut on its first day is all chalk" {
  expect strata_of(aged(:marigold, 0)).day_at(vec3(0, 0.999, 0)) is none
}

test "a wash leaves its line in that day's layer, under the washed face alone" {
  var cheese = aged(:marigold, 2), brush = Brush.clean()
  cheese.tend(:cloth, :around(cube.middle_of(:left)), edit brush)
  for _ in 0..3 { cheese.pass_day() }
  strata = strata_of(cheese)

  var days_marked = List<Size?>()
  for step in 0..1000 {
    point = vec3(F32(step) / 500 - 1, 0, 0)
    if strata.surface(point).color.g > 0.5 { continue }
    expect point.x < 0
    days_marked.push(strata.day_at(point))
  }

  expect days_marked.size > 0 and days_marked.all(day => day == 2)
}

fn russet_pixels(cheese: Cheese) -> Int {
  cut = painter.cut_of(Cheese { ..cheese, is_cut: true })
  sitting = painter.Sitting {
    looks: look.looks_of(cheese),
    camera: camera.Camera(cheese.pose),
    cut,
  }

  painter.portrait(sitting, 400)
    .chunks(4)
    .list()
    .count(pixel => pixel[3] == 255 and Int(pixel[0]) > Int(pixel[1]) + 50)
}

test "the rind doesn't hide a wash on the first day" {
  var cheese = aged(:marigold, 0), brush = Brush.clean()
  cheese.tend(:cloth, :all_over, edit brush)
  for _ in 0..2 { cheese.pass_day() }

  // The line runs along three sides, which are each some 200 pixels long.
  expect russet_pixels(cheese) > 150 and russet_pixels(aged(:marigold, 2)) == 0
}

test "a wash on the day of the cut is drawn too" {
  var cheese = aged(:marigold, 2), brush = Brush.clean()
  cheese.tend(:cloth, :all_over, edit brush)
  expect russet_pixels(cheese) > 150
}

test "after six weeks, each layer under a patch is still drawn in its turn, with its own color" {
  set_time_limit(120s)
  for cheese in after_six_weeks().cheeses {
    (strata, rings) = (strata_of(cheese), cheese.rings_shown())
    for index in 0..spot_count by 7 {
      center = cube.spot_at(index).center()
      outward = vec3(F32(center.x), F32(center.y), F32(center.z)) / 15
      var days = 0
      for step in 0..1000 {
        point = outward * (1 - F32(step) / 1000)
        day = strata.day_at(point) else break
        if day == days - 1 { continue }
        expect day == days
        days += 1

        // This is the top of the layer, where a wash leaves its line. Flecks could cover that.
        layer = rings[day].layers[index]
        if layer.care.was_salted or layer.care.was_brushed { continue }
        expected = if layer.care.was_washed { wash_color } else { tint_of(layer) * 1.02 }
        error = strata.surface(point).color - expected
        expect vec3(error.r, error.g, error.b).length() < 0.03
      }

      // Blanche and Marigold were both tended on the day that they were cut.
      expect days == [43, 31, 42, 42][Int(cheese.recipe)]
    }
  }
}
