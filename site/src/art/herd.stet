// The mites that can be seen wandering on a cheese.
import browser
import math { tau }
import shading { direction }
import ../rules/cheese { Cheese }
import ../rules/cube { Spot, spot_at, spot_count }
import ../rules/kinds { full }
import ./camera { Camera, FacePoint, face_point_amid }
import ./easel { Pen }
import ./microbes { draw_mite }
import ./scatter { scatter }

// `home` is named by the side that it's on now. `id` stays the same when the cheese is turned.
pub data Mite { id: Int, home: Spot }

// The more mites a patch has, the likelier it is that one of them is drawn.
pub fn herd_on(cheese: Cheese) -> List<Mite> {
  var herd = List<Mite>()
  for index in 0..spot_count {
    home = spot_at(index)
    id = cheese.pose.own_spot(home).index()
    if scatter(id, 20) < 0.45 * F64(cheese.amount(:mites, id)) / F64(full) {
      herd.push(Mite { id, home })
    }
  }

  herd
}

pub fn draw_herd(pen: Pen, camera: Camera, herd: [Mite], seconds: F64) {
  size = F64(pen.canvas.width)
  for mite in herd {
    point = mite.whereabouts(seconds).point()
    if camera.facing(point) < 0.12 { continue }
    at = camera.project(point).to_f64() * size
    ahead = camera.project(mite.whereabouts(seconds + 0.2).point()).to_f64() * size - at
    pen.save()
    pen.translate(at.x, at.y)
    pen.rotate(ahead.y.atan2(ahead.x))
    draw_mite(pen, 4.6, seconds + F64(mite.id))
    pen.restore()
  }
}

// It ambles in loops around the middle of its patch.
fn Mite.whereabouts(self, seconds: F64) -> FacePoint {
  pace = (0.25 + 0.3 * scatter(@id, 21)) * if @id % 2 == 0 { 1.0 } else { -1.0 }
  angle = F32(tau * scatter(@id, 22) + pace * seconds)
  offset = direction(angle) * 0.5 + direction(angle * -0.37) * 0.3
  middle = face_point_amid(@home)
  FacePoint { ..middle, column: middle.column + offset.x, row: middle.row + offset.y }
}

test "a mite is drawn only where mites live, and goes round with its cheese" {
  var cheese = Cheese(:foundling, 1)
  expect herd_on(cheese).is_empty()
  for index in 0..cube.spots_on_face { cheese.rind.patches[index].life.set(:mites, 600) }
  herd = herd_on(cheese)
  expect herd.size > 30 and herd.all(mite => mite.home.face == :top)

  cheese.pose = cheese.pose.after(:tip)
  expect herd_on(cheese).size == herd.size and herd_on(cheese).all(mite => mite.home.face == :front)
}
