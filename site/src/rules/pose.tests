fn turned(turns: [Turn]) -> Pose {
  var pose = Pose {}
  for turn in turns { pose = pose.after(turn) }
  pose
}

test "tipping rolls the front onto the board, and the top to the front" {
  expect Face.all.map(side => turned([:tip]).face_at(side))
    == [Face.back, :top, :right, :bottom, :left, :front]
}

test "spinning left brings the right side to the front" {
  expect Face.all.map(side => turned([:spin_left]).face_at(side))
    == [Face.top, :right, :back, :left, :front, :bottom]
}

test "no run of turns makes a mirror image" (turns: List<Turn>) {
  pose = turned(turns)
  (up, out) = (cube.middle_of(pose.top).center(), cube.middle_of(pose.front).center())
  right = cube.middle_of(pose.face_at(:right)).center()
  expect right.x * 15 == up.y * out.z - up.z * out.y
  expect right.y * 15 == up.z * out.x - up.x * out.z
  expect right.z * 15 == up.x * out.y - up.y * out.x
}

test "turns undo each other as a real cube's do" (turns: List<Turn>) {
  pose = turned(turns)
  expect pose.after(:spin_left).after(:spin_right) == pose
  expect pose.after(:tip).after(:tip) == pose.after(:flip)
  expect pose.after(:flip).after(:flip) == pose
}

test "a spot is seen where it lies" (pose: Pose, spot: Spot) {
  expect pose.own_spot(pose.seen_spot(spot)) == spot
}
