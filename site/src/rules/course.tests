test "a bend turns the track by its length over its radius" {
  course = Course(:meadow)
  expect course.at(50.0).heading == 0.0
  expect course.at(140.0).heading.is_near(50.0 / 34.0, 0.001)
  expect course.at(140.0).floor.x > 0.0
}

test "a bend has its high wall on the outside" {
  track = each(Track.meadow, Track.gorge, Track.glacier)
  course = Course(track)
  for bend in track.bends() {
    middle = course.at((bend.from + bend.to) / 2.0)
    outside = if bend.radius > 0.0 { -middle.left_lip } else { middle.right_lip }
    expect outside.is_near(high_lip, 0.001)
    expect middle.curvature.is_near(1.0 / bend.radius, 0.0001)
  }
}

test "the ice runs downhill all the way to the finish" {
  track = each(Track.meadow, Track.gorge, Track.glacier)
  course = Course(track)
  for meter in 1..track.length.to_int_clamped(0, 999) {
    expect course.at(F64(meter + 1)).floor.y < course.at(F64(meter)).floor.y
  }
}

test "a quarter turn up the right wall is one radius across and one radius up" {
  wall = Course(:meadow).at(0.0).surface(90.0.to_radians())
  expect (wall - Vector { x: trough_radius, y: trough_radius }).length() < 0.001
}
