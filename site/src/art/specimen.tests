// A cheese whose six faces each had their own care, for the tests of what its slice shows.
import shading { Rgb, Vec3, vec3 }
import ../rules/cellar { Deed }
import ../rules/cube { Face, Spot }
import ../rules/pose { Pose, Turn }
import ../rules/tools { Tool }

// The day on which each thing happened to a face. Every day has all four, on different faces.
pub data Diet { washed: Size, salted: Size, brushed: Size, on_board: Size }

pub table diet_of(face: Face) -> Diet {
  :top    => Diet { washed: 0, salted: 2, brushed: 3, on_board: 5 }
  :front  => Diet { washed: 1, salted: 3, brushed: 4, on_board: 0 }
  :right  => Diet { washed: 2, salted: 4, brushed: 5, on_board: 1 }
  :back   => Diet { washed: 3, salted: 5, brushed: 0, on_board: 2 }
  :left   => Diet { washed: 4, salted: 0, brushed: 1, on_board: 3 }
  :bottom => Diet { washed: 5, salted: 1, brushed: 2, on_board: 4 }
}

pub fn Diet.day_of(self, tool: Tool) -> Size {
  match tool {
    :cloth => @washed
    :salt => @salted
    :brush => @brushed
  }
}

// The dabs are off center, so that a face that's mirrored or turned shows them in the wrong place.
pub fn target_on(face: Face) -> Spot { Spot { face, column: 3, row: 4 } }

// Six days of that care for Blanche, after which she's turned to this pose and cut.
pub fn specimen_deeds(cut_in: Pose) -> List<Deed> {
  var deeds = List<Deed>(), pose = Pose {}
  for day in 0..6 {
    lying = all_poses().first_where(other => diet_of(other.underside()).on_board == day)
      else panic("a cheese can lie on any face")
    deeds += turns_between(pose, lying)
    pose = lying
    for face in Face.all {
      for tool in Tool.all {
        if diet_of(face).day_of(tool) == day {
          deeds.push(:tend(:blanche, tool, :around(target_on(face))))
        }
      }
    }

    deeds.push(:wait_a_day)
  }

  deeds + turns_between(pose, cut_in) + [Deed.cut(:blanche)]
}

pub fn all_poses() -> List<Pose> {
  Face.all.flat_map(
    top => Face.all
      .filter(front => front != top and front != cube.opposite(top))
      .map(front => Pose { top, front })
  )
}

// Some spins, then some tips, and then some more spins get a cube into any pose.
fn turns_between(from: Pose, to: Pose) -> List<Deed> {
  for tries in 0..64 {
    turns = List.filled(tries % 4, Turn.spin_left)
      + List.filled(tries / 4 % 4, Turn.tip)
      + List.filled(tries / 16, Turn.spin_left)
    var pose = from
    for turn in turns { pose = pose.after(turn) }
    if pose == to { return turns.map(turn => Deed.turn(:blanche, turn)) }
  }

  panic("no turns lead to that pose")
}

// Where a face's dabs are in the cellar. This goes by the rules, and not by the camera.
pub fn target_in_cellar(pose: Pose, face: Face) -> Vec3 {
  position = pose.position_of(target_on(face))
  vec3(F32(position.x), F32(position.y), F32(position.z)) / F32(cube.spots_across)
}

// The tool that a visitor would take a pixel of a ring for: russet, dark brown, or cooler or whiter
// than any paste. Its red, green and blue are from 0 to 255.
pub fn tool_like(pixel: Rgb) -> Tool? {
  if pixel.r > 110 and pixel.g < 0.6 * pixel.r { return :cloth }
  if pixel.b < pixel.g < pixel.r < 100 { return :brush }
  if pixel.b > pixel.g + 10 or min(pixel.r, pixel.b) > 220 { :salt } else { none }
}
