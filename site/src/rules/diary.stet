// A cheese's story, read back out of the layers of its paste.
import ./cube { Face, middle_of }
import ./kinds { Kind }
import ./paste { Care, Layer, Paste, Ring }

pub type Event = turned | salted | washed | brushed | first_seen(Kind)

pub data Entry { key day: Int, events: List<Event> }

// Days on which nothing happened are left out.
pub fn diary(paste: Paste) -> List<Entry> {
  var entries = List<Entry>(), known = List<Kind>(), underside = Face.bottom
  for day in 0..=paste.rings.size {
    // A ring holds one day's visit, and what was living there by the next morning.
    newcomers = if day == 0 {
      []
    } else {
      rulers_in(paste.rings[day - 1]).filter(kind => not known.has(kind))
    }

    known.extend(newcomers)
    var events = newcomers.map(kind => Event.first_seen(kind))
    if paste.rings.get(day) is some(ring) {
      if not lay_on(ring, underside) { events.push(:turned) }
      underside =
        Face.all.first_where(face => lay_on(ring, face)) else panic("a cheese lies on a face")
      events.extend(care_in(ring))
    }

    if not events.is_empty() { entries.push(Entry { day, events }) }
  }

  entries
}

fn rulers_in(ring: Ring) -> List<Kind> {
  Kind.all.filter(kind => ring.layers.any(layer => layer.ruler == kind))
}

fn lay_on(ring: Ring, face: Face) -> Bool { ring.layers[middle_of(face).index()].was_on_board }

fn care_in(ring: Ring) -> List<Event> {
  events_of(Care {
    was_salted: ring.layers.any(layer => layer.care.was_salted),
    was_washed: ring.layers.any(layer => layer.care.was_washed),
    was_brushed: ring.layers.any(layer => layer.care.was_brushed),
  })
}

fn events_of(care: Care) -> List<Event> {
  var events = List<Event>()
  if care.was_salted { events.push(:salted) }
  if care.was_washed { events.push(:washed) }
  if care.was_brushed { events.push(:brushed) }
  events
}

// What one layer remembers of its day.
pub fn story_of(layer: Layer) -> Text {
  var story: Text = match layer.ruler {
    _ if layer.was_on_board => "Ripened against the board."
    some(kind) => "Ripened under {kind.title.lower_ascii()}."
    none => "Ripened under a bare rind."
  }

  for event in events_of(layer.care) { story.add(" {event.sentence()}") }
  story
}

pub fn Entry.sentences(self) -> Text { @events.map(event => event.sentence()).join(" ") }

fn Event.sentence(self) -> Text {
  match self {
    :turned => "Turned."
    :salted => "Salted."
    :washed => "Washed."
    :brushed => "Brushed."
    :first_seen(kind) => "{kind.title} appeared."
  }
}
