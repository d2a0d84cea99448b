// The point of a cut face that the hand is on, and how the arrow keys move it.
import shading { Vec2, Vec3, vec2 }
import ./camera { Camera }
import ./painter { Cut }

pub fn paste_under(camera: Camera, cut: Cut, at: Vec2) -> Vec3? {
  if camera.ray(at).hit(cut.knife) is :paste(point) { point } else { none }
}

// A nudge is about one day's layer. If the knife has left the hand in midair, it comes back to the
// middle of the picture.
pub fn nudged(camera: Camera, cut: Cut, from: Vec2, toward: Vec2) -> Vec2 {
  to = if paste_under(camera, cut, from) is none { vec2(0.5, 0.42) } else { from + toward * 0.003 }
  if paste_under(camera, cut, to) is none { from } else { to }
}
