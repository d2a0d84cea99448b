import ../rules/cellar { Logbook }
import ../rules/cube { Face }
import ../rules/tools { Tool }
import ./camera { knife_limit, knife_step }
import ./look { looks_of }
import ./specimen { all_poses, diet_of, specimen_deeds, target_in_cellar }

fn specimen_in(pose: Pose) -> Sitting {
  cheese = copy Logbook { seed: 5, deeds: specimen_deeds(pose) }.replay().cheese(:blanche)
  Sitting { looks: looks_of(cheese), camera: Camera(cheese.pose), cut: cut_of(cheese) }
}

// What the visitor gets at a point of the slice: the day that's read, and the mark that's drawn.
data Sighting { day: Size?, mark: Tool? }

// Slides the knife as near to a point of the cellar as it goes, and looks at the slice there.
fn look_near(edit sitting: Sitting, point: Vec3) -> Sighting? {
  place = ((F64(point.z) * 100 / knife_step).round() * knife_step).clamp(-knife_limit, knife_limit)
  if edit sitting.cut is some(moved) { moved.knife = moved.knife.slid_to(place) }
  cut = try sitting.cut
  in_picture = Camera(Pose {}).project(vec3(point.x, point.y, F32(place) / 100))
  :paste(hit) = sitting.camera.ray(in_picture).hit(cut.knife) else return none
  Sighting { day: cut.strata.day_at(hit), mark: mark_in(sitting.cut_face_at(cut, hit).color) }
}

// A young cheese has nothing else that's so russet, so dark or so bright.
fn mark_in(color: Rgb) -> Tool? {
  if color.g < 0.6 and color.r > color.g + 0.2 { return :cloth }
  if color.r < 0.45 { return :brush }
  if color.b > 1.02 { :salt } else { none }
}

test "each day's care is drawn under its own face, in every pose" {
  set_time_limit(120s)
  for pose in all_poses() {
    var sitting = specimen_in(pose)
    for face in Face.all {
      var days = List<Size?>(), marks = List<(Tool, Size?)>()
      for step in 0..120 {
        // Crystals and flecks are scattered, so this looks a little to each side.
        for aside in -15..=15 {
          target = target_in_cellar(pose, face)
          nudged = target.map(x => if x.abs() > 0.99 { x } else { x + F32(aside) * 0.01 })
          seen = look_near(edit sitting, nudged * (1 - F32(step) / 1000)) else continue
          if not days.has(seen.day) { days.push(seen.day) }
          if seen.mark is some(tool) and not marks.has((tool, seen.day)) {
            marks.push((tool, seen.day))
          }
        }
      }

      expect (pose, face, days) == (pose, face, [0, 1, 2, 3, 4, 5, none])
      expect (pose, face, marks.sorted_by(((tool, _)) => Int(tool)))
        == (pose, face, Tool.all.map(tool => (tool, some(diet_of(face).day_of(tool)))))
    }
  }
}
