import test_tabs { BrowserTab, TestColor, css, role, wait }
import ../helpers { load_plan, open_page, race }
import ../paint/figures { suit_color }
import ../rules/course { Course }
import ../rules/plan { Plan }
import ../rules/samples { plan_of, usual_order, with_marks }

with test_tabs

fn aimed(angle: plan.Angle) -> Plan { plan_of(angle, usual_order, [16, 20, 24, 28]) }

// The chart is 152 pixels high, and the highest lip, at 1.62 radians, is 58 from its middle.
fn color_on_chart(tab: BrowserTab, distance: F64, swing: F64) -> TestColor {
  width = tab.bounding_box(css("#lines")).width
  tab.color_at(css("#lines"), distance / 380.0 * width, 76.0 + swing / 1.62 * 58.0)
}

fn is_white(color: TestColor) -> Bool { color.r > 220 and color.b > 220 }
fn is_gold(color: TestColor) -> Bool { color.r > 200 and color.b < 70 }

test "this run is white and the one to beat is gold, each on the side where it was aimed" {
  tab = open_page()
  race(tab, aimed(-50))
  race(tab, aimed(50))
  expect tab.texts(css(".lines li")) == ["run 2", "run 1"]

  // Ten meters along a groove of five degrees is 0.36 radians up the wall.
  expect is_gold(color_on_chart(tab, 10.0, -0.36))
  expect is_white(color_on_chart(tab, 10.0, 0.36))
  expect not is_white(color_on_chart(tab, 10.0, 0.0))
}

test "the line is drawn only as far as the sled has gone, and stays for the next plan" {
  tab = open_page()
  ride = Run(Course(:meadow), aimed(0))
  late = ride.frame_at(20.0).sled
  load_plan(tab, ride.plan)
  tab.click("Push off")
  wait(5s)
  expect not is_white(color_on_chart(tab, late.distance, late.swing))
  tab.click("Skip to the finish")
  expect is_white(color_on_chart(tab, late.distance, late.swing))
  tab.type("Opening angle", "40")
  expect is_white(color_on_chart(tab, late.distance, late.swing))
  tab.click("Sunset Gorge")
  expect tab.count(css(".lines li")) == 0
}

test "a click on the line replays from there, and doesn't count as a run" {
  tab = open_page()
  race(tab, Plan())
  tab.click("Back to the start")
  tab.point_at(css("#lines"), tab.bounding_box(css("#lines")).width * 60.0 / 380.0, 70.0)
  tab.pointer_down()
  tab.pointer_up()

  // The first gate is at 60 m, and this plan passes it at 7.18.
  expect (tab.texts(role(:timer))[0].to_float() else 0.0).is_near(7.18, 0.05)
  tab.click("Skip to the finish")
  expect tab.is_visible("Run 1") and tab.texts(css(".lines li")) == ["run 1"]
  tab.press_in("Watch this line", "enter")
  expect tab.texts(role(:timer)) == ["0.00"]
}

test "other runs are drawn faintly" {
  tab = open_page()
  race(tab, aimed(0))
  expect color_on_chart(tab, 10.0, 0.36).r < 45
  race(tab, aimed(50))
  race(tab, aimed(-50))
  expect tab.texts(css(".lines li")) == ["run 3", "run 1", "others"]
  expect 60 < color_on_chart(tab, 10.0, 0.36).r < 130
}

test "each jump's dot shows in full, even for the closest marks on a phone" {
  (tab, plan) = (open_page(), with_marks([20, 22, 24, 26]))
  tab.click("Aurora Glacier")
  race(tab, plan, track: :glacier)
  tab.resize(320, 640)
  wait(1s)
  width = tab.bounding_box(css("#lines")).width
  for seat, athlete in plan.order {
    (x, y) = (F64(plan.marks[seat]) / 600.0 * width, 5.0 + 10.0 * F64(seat))
    for (right, down) in [(-2.0, 0.0), (2.0, 0.0), (0.0, -3.0), (0.0, 2.0)] {
      seen = tab.color_at(css("#lines"), x + right, y + down)
      expect "rgb({seen.r} {seen.g} {seen.b})" == suit_color(athlete).css()
    }
  }
}
