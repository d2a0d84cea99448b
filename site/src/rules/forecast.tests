import ./cellar { Deed }
import ./cube { spot_at, spot_count }

// A smear keeps its patch moist, so while it spreads the afternoon depends on the morning's growth.
test "the forecast comes true on every patch of a spreading smear" {
  var cellar = Cellar(5)
  for _ in 0..8 { cellar.apply(:wait_a_day) }

  // She has just been tipped, or else is about to be.
  cellar.apply(each(Deed.turn(:marigold, :tip), Deed.keep_turned(:marigold, true)))
  for place in Place.all {
    var waited = copy cellar
    waited.apply(:move(:marigold, place))
    waited.apply(:wait_a_day)
    for index in 0..spot_count {
      figure = gauge_figure(waited.cheese(:marigold).rind.patches[index].climate.moisture)
      words = forecast(cellar, :marigold, spot_at(index)) else panic("it's only day 8")
      expect words.contains(
        " {figure} {if place == :open_shelf { "on" } else { "in" }} {place.noun}"
      )
    }
  }
}
