import ./space { Vector }

const level = Balance { forward: 0, right: 0 }

fn ice(curvature: F64) -> Station {
  Station { floor: Vector {}, heading: 0.0, curvature, grade: 0.0, left_lip: -1.0, right_lip: 1.0 }
}

// Slides for half a minute, with the speed held steady.
fn settled(curvature: F64, balance: Balance, swing: F64 = 0.0) -> Sled {
  var sled = Sled { swing }
  for _ in 0..3000 {
    sled.speed = 20.0
    sled.slide(ice(curvature), Load { kilograms: 599, balance }, 0.0, 0.01)
  }

  sled
}

fn amplitude(sled: Sled) -> F64 { sled.swing.hypot(sled.swing_rate / 2.0) }

test "in a long right bend, the sled settles 45 degrees up the left wall at one g" {
  sled = settled(9.81 / 400.0, level, swing: -0.6)
  expect sled.swing.to_degrees().is_near(-45.0, 1.0)
}

test "weight in the nose calms the swing, and weight in the tail keeps it going" {
  left =
    [80, 0, -80].map(forward => amplitude(settled(0.0, Balance { forward, right: 0 }, swing: 0.5)))
  expect left[0] < left[1] < left[2] < 0.5
}

test "weight on the right draws the sled to the right" {
  expect settled(0.0, Balance { forward: 0, right: 20 }).swing > 0.05
}

test "a soft touch of the lip costs speed, and a hard one turns the sled over" {
  var soft = Sled { speed: 20.0, swing: 1.01, swing_rate: 0.5 }
  expect soft.meet_lip(ice(0.0)) == :scraped
  expect soft.swing == 1.0 and soft.swing_rate < 0.0 and soft.speed < 19.5

  var hard = Sled { speed: 20.0, swing: -1.01, swing_rate: -1.5 }
  expect hard.meet_lip(ice(0.0)) == :overturned
}

test "the sled turns over if it meets either lip at 1.8 meters a second, and not at less" {
  side = each(-1.0, 1.0)
  (impact, contact) = each((1.799, Contact.scraped), (1.801, Contact.overturned))
  var sled = Sled { speed: 20.0, swing: side * 1.01, swing_rate: side * impact / 2.4 }
  expect sled.meet_lip(ice(0.0)) == contact
  expect sled.swing == side and sled.speed < 20.0
}
