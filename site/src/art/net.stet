// The cube unfolded into a cross, so that all six faces show at once.
//
//           top
//     left  front   right  back
//           bottom
import shading { Vec2, vec2 }
import ../rules/cube { Face, spots_across }
import ./camera { FacePoint }

pub const net_columns = 4
pub const net_rows = 3

// Positions on the net are counted in faces, from its top left corner.
pub table corner_of(side: Face) -> Vec2 {
  :top    => vec2(1, 0)
  :left   => vec2(0, 1)
  :front  => vec2(1, 1)
  :right  => vec2(2, 1)
  :back   => vec2(3, 1)
  :bottom => vec2(1, 2)
}

pub fn face_point_on_net(at: Vec2) -> FacePoint? {
  corner = at.map(x => x.floor())
  side = try Face.all.first_where(face => corner_of(face) == corner)
  within = (at - corner) * F32(spots_across)
  FacePoint { face: side, column: within.x, row: within.y }
}

pub fn position_on_net(on_face: FacePoint) -> Vec2 {
  corner_of(on_face.face) + vec2(on_face.column, on_face.row) / F32(spots_across)
}

test "patches that lie side by side on the net touch on the cube" {
  patch = 1 / F32(spots_across)
  for y in 0..net_rows * spots_across {
    for x in 0..net_columns * spots_across {
      at = vec2(F32(x) + 0.5, F32(y) + 0.5) * patch
      here = (face_point_on_net(at) else continue).spot()
      if face_point_on_net(at + vec2(patch, 0)) is some(next) {
        expect here.step(:east) == next.spot()
      }

      if face_point_on_net(at + vec2(0, patch)) is some(next) {
        expect here.step(:south) == next.spot()
      }
    }
  }
}
