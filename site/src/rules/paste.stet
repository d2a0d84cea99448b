// The inside of a cheese. Each day, every patch ripens one more layer beneath itself, so the layers
// lie like a tree's rings, with the first day at the rind and the latest nearest the heart.
import ./cube { Face, SpotIndex, middle_of, spot_at, spot_count }
import ./kinds { Kind, Life, full }
import ./places { Place }
import ./rind { Rind }
import ./tools { Tool }

// A batch ripens for six weeks at most.
pub const last_day = 42

// Depths are in thousandths of the way from the rind to the heart.
pub const thinnest = 8
pub type Thickness = Int where thinnest <= it <= 23

// What was done to one patch in one visit.
pub data Care { was_salted: Bool = false, was_washed: Bool = false, was_brushed: Bool = false }

pub fn Care.note(edit self, tool: Tool) {
  match tool {
    :salt => @was_salted = true
    :cloth => @was_washed = true
    :brush => @was_brushed = true
  }
}

pub data Layer { ruler: Kind?, care: Care, was_on_board: Bool, thickness: Thickness }

// One day's layers, by spot, and where the cheese was at the end of that day's visit.
pub data Ring { layers: List<Layer>, place: Place } where layers.size == spot_count

pub type Paste { pub readonly rings: List<Ring> } where rings.size <= last_day

pub fn Paste.fresh() -> Paste { Paste { rings: [] } }

pub fn Paste.ripen(edit self, rind: Rind, care: [Care], underside: Face, place: Place) {
  require @rings.size < last_day and care.size == spot_count

  // The rings are only ever added to.
  claim @rings.size == old @rings.size + 1
  claim every day in 0..old @rings.size { @rings[day] == old @rings[day] }
  claim @rings[old @rings.size].place == place
  claim every index in 0..spot_count {
    layer = @rings[old @rings.size].layers[index]
    layer.ruler == rind.patches[index].life.ruler()
      and layer.care == care[index]
      and layer.was_on_board == (spot_at(index).face == underside)
  }

  layers = List.filled_by(spot_count, index => Layer {
    ruler: rind.patches[index].life.ruler(),
    care: care[index],
    was_on_board: spot_at(index).face == underside,
    thickness: if spot_at(index).face == underside {
      thinnest
    } else {
      ripening(rind.patches[index].life)
    },
  })

  @rings.push(Ring { layers, place })
}

// The livelier a patch is, the faster the paste softens under it.
fn ripening(life: Life) -> Thickness {
  work = 4 * life.of(:yeast)
    + 16 * life.of(:white)
    + 18 * life.of(:orange)
    + 11 * life.of(:blue)
    + 13 * life.of(:fur)
    + 5 * life.of(:mites)
  min(thinnest + work / full, 23)
}

// How far ripening has crept in under a spot.
pub fn Paste.depth_under(self, index: SpotIndex) -> Int {
  // It never reaches the heart, so every day's layer has room.
  claim 8 * @rings.size <= result < full

  var depth = 0
  for ring in @rings { depth += ring.layers[index].thickness }

  depth
}

// On how many days one of the cheese's own faces lay on the board, in a row or not.
pub fn Paste.days_on_board(self, face: Face) -> Int {
  @rings.count(ring => ring.layers[middle_of(face).index()].was_on_board)
}
