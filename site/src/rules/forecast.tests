import ./cube { spot_at, spot_count }

// A smear keeps its patch moist, so while it spreads the afternoon depends on the morning's growth.
test "the forecast comes true on every patch of a spreading smear" {
  var cheese = Cheese(:marigold, 5)
  for _ in 0..8 { cheese.pass_day() }
  cheese.pose = cheese.pose.after(:tip)
  for place in Place.all {
    var waited = Cheese { ..cheese, place }
    waited.pass_day()
    for index in 0..spot_count {
      figure = gauge_figure(waited.rind.patches[index].climate.moisture)
      words = forecast(cheese, spot_at(index)) else panic("it's only day 8")
      expect words.contains(
        " {figure} {if place == :open_shelf { "on" } else { "in" }} {place.noun}"
      )
    }
  }
}
