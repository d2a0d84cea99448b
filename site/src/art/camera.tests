import ../rules/cube { spot_at, spot_count }
import ../rules/pose { Turn }

test "the pointer finds the spot that's drawn under it, however the cheese lies" (
  pose: Pose,
  spin: u8,
) {
  camera = Camera(pose, yaw: F32(spin) / 40)
  var seen = 0
  for index in 0..spot_count by 7 {
    point = face_point_amid(spot_at(index)).point()
    if camera.facing(point) < 0.15 { continue }
    expect camera.spot_under(camera.project(point)) == spot_at(index)
    expect spot_at(index).face != pose.underside()
    seen += 1
  }

  expect seen > 55
}

test "the picture shows the top above the front, and the right side beside it" (pose: Pose) {
  camera = Camera(pose)
  expect camera.spot_under(vec2(0.5, 0.2))?.face == pose.top
  expect camera.spot_under(vec2(0.35, 0.5))?.face == pose.front
  expect camera.spot_under(vec2(0.75, 0.5))?.face == pose.face_at(:right)
  expect camera.spot_under(vec2(0.05, 0.5)) is none
}

test "a turn's animation starts from where the cheese lay" (pose: Pose) {
  start = Camera(pose).view
  for (turn, spin, roll) in [
    (Turn.tip, 0, 1),
    (:flip, 0, 2),
    (:spin_left, -1, 0),
    (:spin_right, 1, 0),
  ] {
    camera = Camera(
      pose.after(turn),
      yaw: resting_yaw + F32(spin) * quarter_turn,
      roll: F32(roll) * quarter_turn,
    )
    expect (camera.view.out - start.out).length() + (camera.view.up - start.up).length() < 0.001
  }
}
