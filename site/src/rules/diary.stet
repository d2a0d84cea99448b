// A cheese's story, read back out of the layers of its paste.
import ./cheese { Cheese }
import ./cube { Face, middle_of }
import ./kinds { Kind }
import ./paste { Care, Layer, Ring }
import ./places { Place }

pub type Event = moved(Place) | turned | salted | washed | brushed | first_seen(Kind)

pub data DiaryDay { key day: Int, events: List<Event> }

// Where and how the cheese lay at the end of one day's visit, and what had been done to each patch.
data Visit { place: Place, underside: Face, care: List<Care> }

// Days on which nothing happened are left out.
pub fn diary(cheese: Cheese) -> List<DiaryDay> {
  rings = cheese.paste.rings
  var days = List<DiaryDay>(), known = List<Kind>(), underside = Face.bottom
  var place = Place.open_shelf

  // The latest visit has no ring yet.
  latest = Visit { place: cheese.place, underside: cheese.pose.underside(), care: cheese.care }
  for day, visit in rings.map(ring => visit_in(ring)) + [latest] {
    // A ring holds what was living there by the morning after its visit.
    living = if day == 0 { [] } else { rulers_in(rings[day - 1]) }
    newcomers = living.filter(kind => not known.has(kind))
    known.extend(newcomers)

    var events = newcomers.map(kind => Event.first_seen(kind))
    if visit.place != place { events.push(:moved(visit.place)) }
    place = visit.place
    if visit.underside != underside { events.push(:turned) }
    underside = visit.underside
    events.extend(events_of(visit.care_anywhere()))
    if not events.is_empty() { days.push(DiaryDay { day, events }) }
  }

  days
}

fn rulers_in(ring: Ring) -> List<Kind> {
  Kind.all.filter(kind => ring.layers.any(layer => layer.ruler == kind))
}

fn visit_in(ring: Ring) -> Visit {
  underside = Face.all.first_where(face => ring.layers[middle_of(face).index()].was_on_board)
    else panic("a cheese always lies on a face")
  Visit { place: ring.place, underside, care: ring.layers.map(layer => layer.care) }
}

fn Visit.care_anywhere(self) -> Care {
  Care {
    was_salted: @care.any(care => care.was_salted),
    was_washed: @care.any(care => care.was_washed),
    was_brushed: @care.any(care => care.was_brushed),
  }
}

fn events_of(care: Care) -> List<Event> {
  var events = List<Event>()
  if care.was_salted { events.push(:salted) }
  if care.was_washed { events.push(:washed) }
  if care.was_brushed { events.push(:brushed) }
  events
}

// What one layer remembers of its day.
pub fn story_of(layer: Layer, place: Place, is_day_of_cut: Bool = false) -> Text {
  var story: Text = match layer.ruler {
    _ if is_day_of_cut => "The day of the cut."
    _ if layer.was_on_board => "Ripened against the board."
    some(kind) => "Ripened under {kind.title.lower_ascii()}."
    none => "Ripened under a bare rind."
  }

  for event in events_of(layer.care) { story.add(" {event.sentence()}") }
  if place != :open_shelf and not is_day_of_cut { story.add(" In {place.noun}.") }
  story
}

pub fn DiaryDay.sentences(self) -> Text { @events.map(event => event.sentence()).join(" ") }

fn Event.sentence(self) -> Text {
  match self {
    :moved(place) => "Moved to {place.noun}."
    :turned => "Turned."
    :salted => "Salted."
    :washed => "Washed."
    :brushed => "Brushed."
    :first_seen(kind) => "{kind.title} appeared."
  }
}
