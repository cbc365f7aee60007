import test_tabs { BoundingBox, BrowserTab, TestColor, css, role, wait }
import ../helpers { load_plan, open_page, race }
import ../paint/bobsled
import ../paint/camera
import ../rules/course { Course }
import ../rules/plan { Plan }
import ../rules/run { Run }
import ../rules/samples { bold, plan_of, usual_order, with_marks }
import ../rules/space { Vector }

with test_tabs

// The color at a place in the world, while the meadow is showing a plan at a time.
fn color_of(tab: BrowserTab, plan: Plan, seconds: F64, place: Vector) -> TestColor {
  (course, box) = (Course(:meadow), tab.bounding_box(css("#scene")))
  lens = camera.chasing(course, Run(course, plan), seconds, box.width, box.height)
  pixel = lens.flatten(lens.view_of(place))
  tab.color_at(css("#scene"), pixel.x, pixel.y)
}

fn on_ice(distance: F64, swing: F64) -> Vector { Course(:meadow).at(distance).surface(swing) }
fn is_ice(color: TestColor) -> Bool { color.r > 120 and color.b > 215 }

test "the arrow and the marks on the ice follow the plan" {
  tab = open_page()
  plan = plan_of(-50, usual_order, [13, 30, 40, 50])
  expect is_ice(color_of(tab, Plan(), 0.0, on_ice(13.35, 0.0)))
  load_plan(tab, plan)

  // Nine meters at five degrees is 0.33 radians up the wall.
  expect color_of(tab, plan, 0.0, on_ice(9.0, -0.33)).r < 60
  expect is_ice(color_of(tab, plan, 0.0, on_ice(9.0, 0.33)))
  orange = color_of(tab, plan, 0.0, on_ice(13.35, 0.0))
  expect orange.r > 235 and orange.b < 140
}

test "the line to beat is on the ice ahead of the sled" {
  tab = open_page()
  expect is_ice(color_of(tab, Plan(), 0.0, on_ice(7.0, 0.255)))
  race(tab, plan_of(50, usual_order, [14, 18, 22, 26]))
  tab.click("Back to the start")
  load_plan(tab, Plan())
  gold = color_of(tab, Plan(), 0.0, on_ice(7.0, 0.255))
  expect gold.r > 235 and gold.b < 110
}

test "the last seat is drawn empty if its athlete missed" {
  (last_mark, is_aboard) = each((34, true), (56, false))
  plan = with_marks([22, 26, 30, last_mark])
  (course, tab) = (Course(:meadow), open_page())
  race(tab, plan)
  wait(5s)

  // Pip sits 1.15 m behind the middle of the sled, in a violet suit.
  ride = Run(course, plan)
  stopped = ride.frame_at(ride.duration()).sled
  ice = course.at(stopped.distance - 1.15)
  color = color_of(
    tab,
    plan,
    ride.duration(),
    ice.surface(stopped.swing) + ice.normal(stopped.swing) * 0.7,
  )
  expect (color.b > 220 and color.g < 170) == is_aboard
}

test "the ghost is where the run to beat was at the same moment" {
  set_time_limit(120s)
  (course, tab, fast) = (Course(:meadow), open_page(), bold)
  race(tab, fast)
  load_plan(tab, Plan())
  tab.click("Push off")
  wait(7s)
  seconds = tab.texts(role(:timer))[0].to_float() else 0.0

  // This is on the ghost's tail, and to one side of its line.
  tail = bobsled.chassis_of(course, Run(course, fast), seconds).at(0.3, 0.5, -1.4)
  expect color_of(tab, Plan(), seconds, tail).b < 180
}

test "a run waits while its tab is hidden" {
  tab = open_page()
  tab.click("Push off")
  tab.hide()
  wait(1m)
  tab.show()
  wait(1s)
  expect 0.0 < (tab.texts(role(:timer))[0].to_float() else 0.0) < 1.6
}

test "the result covers neither the sled nor the scoreboard, in a window of any size" {
  set_time_limit(120s)
  tab = open_page()
  race(tab, with_marks([22, 26, 30, 56]))
  race(tab, Plan())
  wait(5s)
  for (width, height) in [
    (320, 568), (641, 600), (900, 600), (901, 600), (1260, 600), (1600, 900),
  ] {
    tab.resize(width, height)
    (card, picture) = (tab.bounding_box(css(".result")), tab.bounding_box(css("#scene")))

    // The camera keeps the sled in the middle of the picture's lower half.
    sled = BoundingBox {
      x: picture.x + picture.width / 2.0 - 60.0,
      y: picture.y + picture.height / 2.0,
      width: 120.0,
      height: picture.height / 2.0 - 1.0,
    }

    expect not card.overlaps(sled) and not card.overlaps(tab.bounding_box(css(".scoreboard")))
  }
}
