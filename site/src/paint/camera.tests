import ../rules/run { tick }
import ../rules/samples
import ../rules/tracks { Track }

fn level_camera() -> Camera { Camera(Vector {}, Vector { z: 1.0 }, 100.0, 400.0, 300.0) }

test "right is right, up is up, and far things are nearer the middle" {
  corners = [Vector { x: 1.0, y: 1.0, z: 1.0 }, Vector { x: 1.0, y: 1.0, z: 10.0 }]
  expect level_camera().outline(corners)
    == [Pixel { x: 300.0, y: 50.0 }, Pixel { x: 210.0, y: 140.0 }]
}

test "a shape is cut where it passes behind the camera" {
  behind = Vector { z: -5.0 }
  expect level_camera()
      .outline([behind, Vector { x: -1.0, z: 5.0 }, Vector { x: 1.0, z: 5.0 }]).size
    == 4
  expect level_camera().outline([behind, behind, behind]).is_empty()
}

test "the sled stays in the picture all the way down, on a wide screen or a phone" {
  (width, height) = each((960.0, 480.0), (360.0, 400.0))
  course = Course(each(Track.meadow, Track.gorge, Track.glacier))
  ride = Run(course, each(samples.crashing_plan(), samples.with_marks([22, 26, 30, 56])))
  for index, frame in ride.frames {
    camera = chasing(course, ride, F64(index) * tick, width, height)
    pixel = camera.flatten(camera.view_of(course.at(frame.sled.distance).surface(frame.sled.swing)))
    expect 0.1 < pixel.x / width < 0.9 and 0.3 < pixel.y / height < 0.9
  }
}
