// The point of a cut face that the lens is on, and how the arrow keys move it.
import shading { Vec2, Vec3 }
import ./camera { Camera }
import ./painter { Cut }

pub fn paste_under(camera: Camera, cut: Cut, at: Vec2) -> Vec3? {
  if camera.ray(at).hit(cut.knife) is :paste(point) { point } else { none }
}

// A nudge goes at most this much of the picture, in steps that are finer than any ring is seen.
const stride: F32 = 0.01
const steps = 50

// A nudge stops in the next day's ring, or at the rind. If the knife has left the lens in midair,
// it comes back to the middle of the slice.
pub fn nudged(camera: Camera, cut: Cut, from: Vec2, toward: Vec2) -> Vec2 {
  start =
    paste_under(camera, cut, from) else return camera.project(cut.knife.facing * cut.knife.offset)
  day = cut.strata.day_at(start)
  var reached = from
  for _ in 0..steps {
    next = reached + toward * (stride / F32(steps))
    point = paste_under(camera, cut, next) else break
    reached = next
    if cut.strata.day_at(point) != day { break }
  }

  reached
}
