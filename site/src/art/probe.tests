import shading { vec2 }
import ../rules/cheese { Cheese }
import ../rules/samples { after_six_weeks }
import ./camera { knife_limit, quarter_turn }

const arrows = [vec2(0, -1), vec2(0, 1), vec2(-1, 0), vec2(1, 0)]

// The chalk counts as the day after the last.
fn day_under(camera: Camera, cut: Cut, at: Vec2) -> Int {
  point = paste_under(camera, cut, at) else panic("the lens has left the slice")
  cut.strata.day_at(point) else cut.strata.days
}

test "from any knife position and angle, each arrow finds the slice and misses no day up to the rind" {
  set_time_limit(120s)
  for cheese in after_six_weeks().cheeses {
    var cut = painter.cut_of(Cheese { ..cheese, is_cut: true }) else panic("it's cut")
    for notch in -9..=9 {
      cut.knife = cut.knife.slid_to(F64(notch) * knife_limit / 9)
      for angle in -4..=4 {
        camera = Camera(cheese.pose, yaw: F32(angle) * quarter_turn / 8)
        for arrow in arrows {
          var at = nudged(camera, cut, vec2(0, 0), arrow), presses = 0
          expect (notch, angle, paste_under(camera, cut, at) is not none) == (notch, angle, true)
          loop {
            next = nudged(camera, cut, at, arrow)
            if next == at { break }
            expect (day_under(camera, cut, next) - day_under(camera, cut, at)).abs() <= 1
            expect (next - at).dot(arrow) > 0
            at = next
            presses += 1
          }

          expect day_under(camera, cut, at) == 0 and presses < 120
        }
      }
    }
  }
}
