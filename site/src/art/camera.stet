// Where each point of a cheese is in its picture. The painter and the pointer both go through
// here, so the patch that's tended is the one that's seen.
//
// The cheese reaches from -1 to 1 along its own axes. A picture is square, and runs from 0 to 1.
import math { pi }
import shading { Vec2, Vec3, abs, cos, sin, vec2, vec3 }
import ../rules/cube { Face, Line, Spot, across, down, spots_across }
import ../rules/pose { Pose }

pub const quarter_turn = F32(pi / 2)
pub const resting_yaw: F32 = 0.55

const pitch: F32 = 0.46
const distance: F32 = 9

// How much the picture takes in, and how far below the cheese's center it's aimed.
pub const view_width: F32 = 4.1
const aim: F32 = -0.27

// The radius of the cheese's edges and corners.
const rounding: F32 = 0.19

pub fn direction_of(face: Face) -> Vec3 {
  match face {
    :right => vec3(1, 0, 0)
    :left => vec3(-1, 0, 0)
    :top => vec3(0, 1, 0)
    :bottom => vec3(0, -1, 0)
    :front => vec3(0, 0, 1)
    :back => vec3(0, 0, -1)
  }
}

pub inline fn unit(direction: Vec3) -> Vec3 { direction * (1 / direction.length()) }

// A position on a face's grid, in patches from its top left corner.
pub data FacePoint { face: Face, column: F32, row: F32 }

// Where a line from the heart of the cheese through this point comes out.
pub fn face_point_of(point: Vec3) -> FacePoint {
  face = nearest_face(point)
  on_face = point / max(point.max_abs_component(), 0.0001)
  FacePoint {
    face,
    column: (on_face.dot(direction_of(across(face))) + 1) * F32(spots_across) / 2,
    row: (on_face.dot(direction_of(down(face))) + 1) * F32(spots_across) / 2,
  }
}

fn nearest_face(point: Vec3) -> Face {
  match point.dominant_axis() {
    0 => if point.x > 0 { :right } else { :left }
    1 => if point.y > 0 { :top } else { :bottom }
    else => if point.z > 0 { :front } else { :back }
  }
}

pub fn FacePoint.spot(self) -> Spot {
  Spot { face: @face, column: line_holding(@column), row: line_holding(@row) }
}

fn line_holding(position: F32) -> Line { position.to_int_clamped(0, spots_across - 1) }

pub fn face_point_amid(spot: Spot) -> FacePoint {
  FacePoint { face: spot.face, column: F32(spot.column) + 0.5, row: F32(spot.row) + 0.5 }
}

// The point of the rind that's here. Beyond its face's edge, it's folded over onto the next.
pub fn FacePoint.point(self) -> Vec3 {
  flat = vec2(@column, @row) * 2 / F32(spots_across) - 1
  on_face = flat.map(x => x.clamp(-1, 1))
  var point = direction_of(@face) * (1 - (flat - on_face).length())
    + direction_of(across(@face)) * on_face.x
    + direction_of(down(@face)) * on_face.y
  for _ in 0..3 { point *= 1 - gap_to_rind(point) / point.length() }
  point
}

// It's negative inside the cheese.
pub fn gap_to_rind(point: Vec3) -> F32 { past_core(point).length() - rounding }

pub fn normal_at(point: Vec3) -> Vec3 { unit(past_core(point)) }

// The rind is everywhere that's `rounding` away from a smaller, sharp cube.
fn past_core(point: Vec3) -> Vec3 { point - point.map(x => x.clamp(rounding - 1, 1 - rounding)) }

// Three directions at right angles, given along the cheese's own axes.
pub data Frame { right: Vec3, up: Vec3, out: Vec3 }

pub fn frame_of(pose: Pose) -> Frame {
  Frame {
    right: direction_of(pose.face_at(:right)),
    up: direction_of(pose.top),
    out: direction_of(pose.front),
  }
}

// The frame of someone who has walked this far round to the right.
pub fn Frame.circled(self, angle: F32) -> Frame {
  (c, s) = (cos(angle), sin(angle))
  Frame { right: @right * c - @out * s, up: @up, out: @out * c + @right * s }
}

// The frame of someone who has climbed this far over the top.
pub fn Frame.raised(self, angle: F32) -> Frame {
  (c, s) = (cos(angle), sin(angle))
  Frame { right: @right, up: @up * c - @out * s, out: @out * c + @up * s }
}

pub fn Frame.local(self, direction: Vec3) -> Vec3 {
  vec3(direction.dot(@right), direction.dot(@up), direction.dot(@out))
}

// The reverse of `local`.
pub fn Frame.absolute(self, local: Vec3) -> Vec3 {
  @right * local.x + @up * local.y + @out * local.z
}

// `room` is how the cellar lies around the cheese, and `view` is how it's looked at.
pub data Camera { room: Frame, view: Frame }

// `roll` is how much of a tumble the cheese has still to make, to come to rest in its pose.
pub fn Camera.new(pose: Pose, yaw: F32 = resting_yaw, roll: F32 = 0) -> Camera {
  room = frame_of(pose).raised(-roll).circled(yaw)
  Camera { room, view: room.raised(pitch) }
}

pub data Ray { from: Vec3, along: Vec3 }

pub fn Ray.at(self, length: F32) -> Vec3 { @from + @along * length }

pub fn Camera.ray(self, at: Vec2) -> Ray {
  eye = @view.out * distance
  target = @view.right * ((at.x - 0.5) * view_width) + @view.up * ((0.5 - at.y) * view_width + aim)
  Ray { from: eye, along: unit(target - eye) }
}

pub fn Camera.project(self, point: Vec3) -> Vec2 {
  seen = @view.local(point)
  scale = distance / (distance - seen.z)
  vec2(0.5 + seen.x * scale / view_width, 0.5 - (seen.y * scale - aim) / view_width)
}

// How squarely a point of the rind faces the camera. It's negative for one that's hidden.
pub fn Camera.facing(self, point: Vec3) -> F32 {
  normal_at(point).dot(unit(@view.out * distance - point))
}

// Where the ray first meets the rind, from `start` onward.
fn Ray.meet_rind(self, start: F32 = 0) -> Vec3? {
  (enters, leaves) = @through_box()
  var length = max(start, enters)
  for _ in 0..40 {
    if length > leaves { break }
    gap = gap_to_rind(@at(length))
    if gap < 0.001 { return @at(length) }
    length += gap
  }

  none
}

// How far along the ray it enters and leaves the sharp cube that holds the cheese.
fn Ray.through_box(self) -> (F32, F32) {
  stride = @along.map(x => if abs(x) < 0.00001 { 100000 } else { 1 / x })
  near = -@from * stride - stride.abs()
  far = -@from * stride + stride.abs()
  (max(near.x, max(near.y, near.z)), min(far.x, min(far.y, far.z)))
}

// A plane, with everything on the side that it's `facing` cut away.
pub data Knife { facing: Vec3, offset: F32 }

// The knife slides by a percentage of the way from the center to the front. Its steps are shorter
// than the thinnest wash line, or it could jump over what was done to the front or the back.
pub const knife_limit = 99.0
pub const knife_step = 0.25

pub fn Knife.slid_to(self, percent: F64) -> Knife { Knife { ..self, offset: F32(percent / 100) } }

pub type Hit = rind(Vec3) | paste(Vec3) | nothing

// The ray has to come from the side that's cut away.
pub fn Ray.hit(self, knife: Knife?) -> Hit {
  var start: F32 = 0
  if knife is some(blade) {
    start = (blade.offset - @from.dot(blade.facing)) / min(@along.dot(blade.facing), -0.001)
    if gap_to_rind(@at(start)) < 0 { return :paste(@at(start)) }
  }

  :rind(@meet_rind(start) else return :nothing)
}

pub fn Camera.spot_under(self, at: Vec2) -> Spot? { face_point_of(try @ray(at).meet_rind()).spot() }
