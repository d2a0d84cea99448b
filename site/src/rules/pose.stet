// How a cheese lies on its board. Its rind is always kept by its own faces, so a turn changes only
// the pose, and can't move anything that's growing.
import json { Json }
import ./cube { Face, Point, Spot, across, are_touching, down, line_at, opposite, spots_across }

pub type Turn = spin_left | spin_right | tip | flip
pub Turn is Json

// Which of the cheese's own faces look up, and toward the visitor.
pub data Pose { top: Face = :top, front: Face = :front }
  where front != top and front != opposite(top)

// Which of the cheese's own faces is on this side of it now.
pub fn Pose.face_at(self, side: Face) -> Face {
  match side {
    :top => @top
    :bottom => opposite(@top)
    :front => @front
    :back => opposite(@front)
    :right => @right()
    :left => opposite(@right())
  }
}

// A face's own grid has `across` on the right when `down` is down, and this turns that picture.
fn Pose.right(self) -> Face {
  if @top == opposite(down(@front)) { return across(@front) }
  if @top == down(@front) { return opposite(across(@front)) }
  if @top == across(@front) { down(@front) } else { opposite(down(@front)) }
}

// The side that one of the cheese's own faces is on now.
pub fn Pose.side_of(self, face: Face) -> Face {
  claim @face_at(result) == face

  Face.all.first_where(side => @face_at(side) == face) else panic("every face is on some side")
}

// The face that's against the board.
pub fn Pose.underside(self) -> Face { @face_at(:bottom) }

pub fn Pose.after(self, turn: Turn) -> Pose {
  claim result.underside() == match turn {
    :spin_left | :spin_right => @underside()
    :tip => @front
    :flip => @top
  }

  match turn {
    :spin_left => Pose { top: @top, front: @face_at(:right) }
    :spin_right => Pose { top: @top, front: @face_at(:left) }
    :tip => Pose { top: @face_at(:back), front: @top }
    :flip => Pose { top: @face_at(:bottom), front: @face_at(:back) }
  }
}

// Where a spot is in the cellar, with y upward and z toward the visitor.
pub fn Pose.position_of(self, spot: Spot) -> Point {
  center = spot.center()
  Point { x: center.toward(@right()), y: center.toward(@top), z: center.toward(@front) }
}

// A turn carries every spot round as it would on a real cube.
pub proof fn a_turn_is_a_rotation(pose: Pose, turn: Turn, spot: Spot) {
  spec was = pose.position_of(spot)
  spec now = pose.after(turn).position_of(spot)
  claim (now.x, now.y, now.z) == match turn {
    :spin_left => (-was.z, was.y, was.x)
    :spin_right => (was.z, was.y, -was.x)
    :tip => (was.x, -was.z, was.y)
    :flip => (was.x, -was.y, -was.z)
  }
}

// The underside is just the spots that lie on the board.
pub proof fn the_underside_is_lowest(pose: Pose, spot: Spot) {
  claim (spot.face == pose.underside()) == (pose.position_of(spot).y == -spots_across)
}

// Which of the cheese's own spots lies where `seen` would be if it had never been turned.
pub fn Pose.own_spot(self, seen: Spot) -> Spot {
  claim @position_of(result) == seen.center()

  face = @face_at(seen.face)
  Spot {
    face,
    column: line_at(seen.center().toward(@side_of(across(face)))),
    row: line_at(seen.center().toward(@side_of(down(face)))),
  }
}

// The other way round: where one of her own spots is seen now.
pub fn Pose.seen_spot(self, own: Spot) -> Spot {
  claim result.center() == @position_of(own)

  (face, position) = (@side_of(own.face), @position_of(own))
  Spot {
    face,
    column: line_at(position.toward(across(face))),
    row: line_at(position.toward(down(face))),
  }
}

// However a cheese has been turned, a step leads to a spot that it touches in the cellar, and to
// every such spot.
pub proof fn neighbors_survive_turning(pose: Pose, a: Spot, b: Spot) {
  claim are_touching(pose.position_of(a), pose.position_of(b))
    == (b == a.step(:north) or b == a.step(:east) or b == a.step(:south) or b == a.step(:west))

  prove are_touching(pose.position_of(a), pose.position_of(b))
    == are_touching(a.center(), b.center())

  if are_touching(a.center(), b.center()) { cube.steps_reach_every_neighbor(a, b) }
}
