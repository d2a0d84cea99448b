// Paints a cheese a pixel at a time. The page runs this module as Wasm.
import shading { Rgb, Rgba, Vec3, rgb, rgba, saturate, smoothstep, transparent, vec2, vec3 }
import ../rules/cheese { Cheese }
import ../rules/pose { Pose }
import ./camera {
  Camera, Knife, Ray, face_point_of, frame_of, gap_to_rind, normal_at, unit, view_width,
}
import ./look { Look, look_at }
import ./net { face_point_on_net, net_columns, net_rows }
import ./overlay { Overlay }
import ./slice { Strata, rim_width, strata_of }
import ./surface { Surface }

pub data Cut { knife: Knife, strata: Strata }

// A cheese is cut down its middle, parallel to its front.
pub fn cut_of(cheese: Cheese) -> Cut? {
  if not cheese.is_cut { return none }
  Cut { knife: Knife { facing: frame_of(cheese.pose).out, offset: 0 }, strata: strata_of(cheese) }
}

// All that a cheese's picture depends on.
pub data Sitting { looks: List<Look>, camera: Camera, overlay: Overlay = :rind, cut: Cut? = none }

// A square picture, with four bytes for each pixel. It's clear but for the cheese and its shadow.
export fn portrait(sitting: Sitting, size: Size) -> List<u8> {
  (camera, knife) = (sitting.camera, sitting.cut?.knife)

  // The cut face is lit as if it leaned back, since it's the thing to look at.
  toward_lamp = camera.room.up * 0.55
  var pixels = List<u8>(), relief = Relief(size, pixel_width: view_width / F32(size))
  for y in 0..size {
    for x in 0..size {
      ray = camera.ray(vec2(F32(x) + 0.5, F32(y) + 0.5) / F32(size))
      (point, normal, surface) = match (ray.hit(knife), sitting.cut) {
        (:rind(point), _) => (point, normal_at(point), sitting.rind_at(point))
        (:paste(point), some(cut)) =>
          (point, cut.knife.facing + toward_lamp, sitting.cut_face_at(cut, point))
        else => {
          relief.skip(x)
          pixels.put_le32(shadow(camera, ray, knife).to_bytes())
          continue
        }
      }

      color = lit(surface, camera.view.local(normal) + relief.tilt(x, surface.height))
      pixels.put_le32((color * daylight(point.dot(camera.room.up))).opaque().to_bytes())
    }
  }

  pixels
}

fn Sitting.rind_at(self, point: Vec3) -> Surface {
  @overlay.surface(look_at(@looks, face_point_of(point)), point)
}

// The rind shows as a thin rim around the paste.
fn Sitting.cut_face_at(self, cut: Cut, point: Vec3) -> Surface {
  paste = cut.strata.surface(point)
  rim = smoothstep(-rim_width, -0.006, gap_to_rind(point))
  if rim == 0 {
    paste
  } else {
    Surface { ..paste, color: paste.color.mix(@rind_at(point).color * 0.9, rim) }
  }
}

// The six faces laid flat, each `face_size` pixels wide, with a clear line between them.
export fn unfolded(looks: [Look], overlay: Overlay, pose: Pose, face_size: Size) -> List<u8> {
  frame = frame_of(pose)
  var pixels = List<u8>(), relief = Relief(net_columns * face_size, pixel_width: 2 / F32(face_size))
  for y in 0..net_rows * face_size {
    for x in 0..net_columns * face_size {
      is_fold = x % face_size == 0 or y % face_size == 0
      on_net = vec2(F32(x), F32(y)) / F32(face_size)
      on_face = if is_fold { none } else { face_point_on_net(on_net) }
      seen = on_face else {
        relief.skip(x)
        pixels.put_le32(0)
        continue
      }

      point = frame.absolute(seen.point())
      surface = overlay.surface(look_at(looks, face_point_of(point)), point)
      pixels.put_le32(
        lit(surface, vec3(0, 0, 1) + relief.tilt(x, surface.height)).opaque().to_bytes()
      )
    }
  }

  pixels
}

// The heights of the pixels above and to the left, from which a bump's slope is found.
type Relief { heights: List<F32?>, pixel_width: F32 }

fn Relief.new(width: Size, pixel_width: F32 = 1) -> Relief {
  Relief { heights: List.filled(width, none), pixel_width }
}

fn Relief.skip(edit self, x: Size) { @heights[x] = none }

fn Relief.tilt(edit self, x: Size, height: F32) -> Vec3 {
  above = @heights[x] else height
  before = if x == 0 { height } else { @heights[x - 1] else height }
  @heights[x] = height
  (vec3(before - height, height - above, 0) / @pixel_width).map(slope => slope.clamp(-0.9, 0.9))
}

// A warm lamp hangs above and to the left, and a little cool light comes from the door.
const to_lamp = vec3(-0.48, 0.54, 0.69)
const to_door = vec3(0.86, 0.10, 0.50)
const to_glint = vec3(-0.26, 0.40, 0.88)

fn lit(surface: Surface, tilted: Vec3) -> Rgb {
  normal = unit(tilted)
  lamp = saturate(normal.dot(to_lamp) * 0.75 + 0.3)
  light = rgb(0.40, 0.34, 0.28)
    + rgb(0.66, 0.68, 0.68) * lamp
    + rgb(0.12, 0.14, 0.18) * saturate(normal.dot(to_door))
  glint = smoothstep(0.90, 1, normal.dot(to_glint))
  surface.color * light + rgb(1, 0.96, 0.88) * (glint * glint * surface.gloss * 0.3)
}

// Less light gets down to the foot of the cheese.
fn daylight(height: F32) -> F32 {
  0.74 + 0.22 * smoothstep(-1.05, -0.7, height) + 0.04 * smoothstep(-1, 1, height)
}

fn shadow(camera: Camera, ray: Ray, knife: Knife?) -> Rgba {
  up = camera.room.up
  on_board = ray.at((-1 - ray.from.dot(up)) / min(ray.along.dot(up), -0.001))
  if on_board.length_squared() > 5 { return transparent }
  contact = smoothstep(0.25, 0, gap_to_cheese(on_board, knife))
  cast =
    smoothstep(0.4, -0.15, gap_to_cheese(on_board + up * 0.5 - camera.room.right * 0.25, knife))
  rgba(0.06, 0.03, 0.01, saturate(contact * 0.4 + cast * 0.5))
}

fn gap_to_cheese(point: Vec3, knife: Knife?) -> F32 {
  blade = knife else return gap_to_rind(point)
  max(gap_to_rind(point), point.dot(blade.facing) - blade.offset)
}
