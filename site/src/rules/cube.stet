// The surface of a cube, as six square grids of spots that are joined along their edges.
import json { Json }

// It's odd, so that a spot lies at the middle of each face.
pub const spots_across = 15
pub const spots_on_face = spots_across * spots_across
pub const spot_count = 6 * spots_on_face

const last_line = spots_across - 1

pub type Line = Int where 0 <= it < spots_across
pub type SpotIndex = Int where 0 <= it < spot_count

// A face also stands for the direction that it looks in.
pub type Face = top | front | right | back | left | bottom
pub Face is Json
pub type Heading = north | east | south | west

// The way that a face's columns count, as it's seen from outside.
pub table across(face: Face) -> Face {
  :top or :front or :bottom => :right
  :right                    => :back
  :back                     => :left
  :left                     => :front
}

// The way that a face's rows count.
pub table down(face: Face) -> Face {
  :top    => :front
  :bottom => :back
  else    => :bottom
}

pub table opposite(face: Face) -> Face {
  :top    => :bottom
  :bottom => :top
  :front  => :back
  :back   => :front
  :right  => :left
  :left   => :right
}

// A position in space, in half spots from the cube's center.
pub data Point { x: Int, y: Int, z: Int }

// How far the point lies in a face's direction.
pub fn Point.toward(self, face: Face) -> Int {
  match face {
    :right => @x
    :left => -@x
    :top => @y
    :bottom => -@y
    :front => @z
    :back => -@z
  }
}

pub data Spot { face: Face, column: Line, row: Line }
pub Spot is Json

pub fn Spot.center(self) -> Point {
  Point { x: @toward(:right), y: @toward(:top), z: @toward(:front) }
}

// How far the spot's center lies in a direction, in half spots.
fn Spot.toward(self, direction: Face) -> Int {
  if direction == @face { return spots_across }
  if direction == opposite(@face) { return -spots_across }
  if direction == across(@face) { return 2 * @column - last_line }
  if direction == opposite(across(@face)) { return last_line - 2 * @column }
  if direction == down(@face) { 2 * @row - last_line } else { last_line - 2 * @row }
}

// Two spots share a border if an ant can walk between their centers in two half spots. This goes
// by positions in space alone, so it can judge how the faces are joined below.
pub spec fn are_touching(a: Point, b: Point) -> Bool {
  (a.x - b.x).abs() + (a.y - b.y).abs() + (a.z - b.z).abs() == 2
}

// The next spot in that heading, which is on the neighboring face if this one is at an edge.
pub fn Spot.step(self, heading: Heading) -> Spot {
  claim are_touching(@center(), result.center())

  match heading {
    :north if @row > 0 => Spot { ..self, row: @row - 1 }
    :south if @row < last_line => Spot { ..self, row: @row + 1 }
    :west if @column > 0 => Spot { ..self, column: @column - 1 }
    :east if @column < last_line => Spot { ..self, column: @column + 1 }
    :north => @over_edge(opposite(down(@face)))
    :south => @over_edge(down(@face))
    :west => @over_edge(opposite(across(@face)))
    :east => @over_edge(across(@face))
  }
}

// The spot on another face that's nearest to this one.
fn Spot.over_edge(self, face: Face) -> Spot {
  Spot { face, column: line_at(@toward(across(face))), row: line_at(@toward(down(face))) }
}

// The row or column that lies this far from the middle of a face.
pub fn line_at(half_spots: Int) -> Line { ((half_spots + spots_across) / 2).clamp(0, last_line) }

// No border is missed, so growth can cross every part of every edge, in both directions.
pub proof fn steps_reach_every_neighbor(a: Spot, b: Spot) {
  require are_touching(a.center(), b.center())
  claim b == a.step(:north) or b == a.step(:east) or b == a.step(:south) or b == a.step(:west)
}

// A spot's position in a list that has something for each one.
pub fn Spot.index(self) -> SpotIndex {
  claim spot_at(result) == self

  Int(@face) * spots_on_face + @row * spots_across + @column
}

pub fn spot_at(index: SpotIndex) -> Spot {
  Spot {
    face: Face.all[index / spots_on_face],
    column: index % spots_across,
    row: index % spots_on_face / spots_across,
  }
}

pub fn middle_of(face: Face) -> Spot { Spot { face, column: last_line / 2, row: last_line / 2 } }
