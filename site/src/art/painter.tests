import ../rules/cube { Face }
import ../rules/luck
import ../rules/samples { after }
import ../rules/tools { Tool }
import ./camera { direction_of, knife_limit, knife_step }
import ./look { looks_of }
import ./specimen { all_poses, diet_of, specimen_deeds, target_in_cellar }

fn specimen_in(pose: Pose) -> Sitting {
  cheese = copy after(specimen_deeds(pose)).cheese(:blanche)
  Sitting { looks: looks_of(cheese), camera: Camera(cheese.pose), cut: cut_of(cheese) }
}

// What the visitor gets at a point of the slice: the day that's read, and what's drawn.
data Sighting { day: Size?, mark: Tool?, is_gray: Bool }

// Slides the knife as near to a point of the cellar as it goes, and looks at the slice there.
fn look_near(edit sitting: Sitting, point: Vec3) -> Sighting? {
  percent =
    ((F64(point.z) * 100 / knife_step).round() * knife_step).clamp(-knife_limit, knife_limit)
  if edit sitting.cut is some(moved) { moved.knife = moved.knife.slid_to(percent) }
  cut = try sitting.cut
  in_picture = Camera(Pose {}).project(vec3(point.x, point.y, F32(percent) / 100))
  :paste(hit) = sitting.camera.ray(in_picture).hit(cut.knife) else return none
  color = sitting.cut_face_at(cut, hit).color
  is_gray = 0.6 < color.r < 0.8
    and (color.r - color.g).abs() < 0.01
    and (color.b - 0.89 * color.r).abs() < 0.01
  Sighting { day: cut.strata.day_at(hit), mark: mark_in(color), is_gray }
}

// A young cheese has nothing else that's so russet, so bright, so blue or so dark.
fn mark_in(color: Rgb) -> Tool? {
  if color.g < 0.6 and color.r > color.g + 0.2 { return :cloth }
  if color.b > 1.02 or color.b > color.g + 0.1 { return :salt }
  if color.r < 0.45 { :brush } else { none }
}

test "each day's care is drawn under its own face, in every pose" {
  set_time_limit(120s)
  for pose in all_poses() {
    var sitting = specimen_in(pose)
    for face in Face.all {
      var days = List<Size?>(), marks = List<(Tool, Size?)>()
      for step in 0..120 {
        // Crystals and flecks are scattered, so this looks a little to each side.
        for aside in -15..=15 {
          target = target_in_cellar(pose, face)
          nudged = target.map(x => if x.abs() > 0.99 { x } else { x + F32(aside) * 0.01 })
          seen = look_near(edit sitting, nudged * (1 - F32(step) / 1000)) else continue
          if not days.has(seen.day) { days.push(seen.day) }
          if seen.mark is some(tool) and not marks.has((tool, seen.day)) {
            marks.push((tool, seen.day))
          }
        }
      }

      expect (pose, face, days) == (pose, face, [0, 1, 2, 3, 4, 5, none])
      expect (pose, face, marks.sorted_by(((tool, _)) => Int(tool)))
        == (pose, face, Tool.all.map(tool => (tool, some(diet_of(face).day_of(tool)))))
    }
  }
}

// Every other point is near a side of the slice, where the rings are.
fn point_on_slice(percent: F64, seed: u32, tries: Int) -> Vec3 {
  (along, across) = (luck.draw(seed, 2 * tries), luck.draw(seed, 2 * tries + 1))
  x = F32(along) / 500 - 1
  y = if tries % 2 == 0 { F32(across) / 500 - 1 } else { 1 - F32(across) / 10_000 }
  z = F32(percent / 100)
  [vec3(x, y, z), vec3(x, -y, z), vec3(y, x, z), vec3(-y, x, z)][tries / 2 % 4]
}

test "at every position of the knife, the slice shows nothing that didn't happen there on that day" {
  set_time_limit(120s)
  last_step = (knife_limit / knife_step).to_int_clamped(0, 1000)
  for number, pose in all_poses() {
    var sitting = specimen_in(pose), marks = 0, grays = 0
    for step in -last_step..=last_step {
      for tries in 0..24 {
        point = point_on_slice(F64(step) * knife_step, luck.branch(u32(number), step), tries)
        seen = look_near(edit sitting, point) else {
          expect gap_to_rind(point) > -0.001
          continue
        }

        if gap_to_rind(point) > -rim_width { continue }
        side = Face.all.max_by(other => point.dot(direction_of(other))) else panic("there are six")
        face = pose.face_at(side)
        on_face = point / point.max_abs_component()
        if seen.mark is some(tool) {
          marks += 1
          expect seen.day == diet_of(face).day_of(tool)

          // That's three patches.
          expect (on_face - target_in_cellar(pose, face)).length() < 0.4
        }

        // Within half a patch of an edge, two faces' colors are blended.
        if [on_face.x, on_face.y, on_face.z].count(x => x.abs() > 0.93) == 1 {
          if seen.is_gray { grays += 1 }
          expect seen.is_gray == (seen.day == diet_of(face).on_board)
        }
      }
    }

    expect marks > 50 and grays > 500
  }
}
