import test_tabs { BrowserTab, css, open_tab, wait }
import ../helpers { finish_run, marks, open_cup, open_page, open_phone, order, race }
import ../rules/samples { golden_plan, with_marks }

with test_tabs

test "a later mark shunts the ones behind it" {
  tab = open_tab("/")
  tab.type("How far Ingrid runs", "23")
  expect marks(tab) == ["14 m", "23 m", "25 m", "27 m"]
  expect tab.value("How far Pip runs") == "27"
}

test "a slider that's dragged too far comes back to the mark that it has" {
  tab = open_tab("/")
  tab.type("How far Bruno runs", "55")
  tab.type("How far Bruno runs", "56")
  expect marks(tab) == ["50 m", "52 m", "54 m", "56 m"]
  expect tab.value("How far Bruno runs") == "50"
}

test "reordering changes the balance, and leaves the marks with the seats" {
  tab = open_tab("/")
  expect tab.texts(css("#balance")) == ["77 mm forward, 23 mm left"]
  tab.press_in("Move Bruno", "space")
  for _ in 0..3 { tab.press("down") }
  tab.press("space")
  expect order(tab) == ["Ingrid", "Kofi", "Pip", "Bruno"]
  expect marks(tab) == ["14 m", "18 m", "22 m", "26 m"]
  expect tab.value("How far Bruno runs") == "26"

  // Forward is (900 × (92 - 124) + 300 × (105 - 68)) / 599, and right is 200 × (229 - 160) / 599.
  expect tab.texts(css("#balance")) == ["29 mm back, 23 mm right"]

  // In the diagram, the nose is to the right, so the sled's own right is down.
  expect tab.attribute(css(".center"), "cx") == "-9" and tab.attribute(css(".center"), "cy") == "7"
}

test "each track keeps its own plan, through a reload" {
  tab = open_tab("/")
  tab.type("Opening angle", "-15")
  tab.click("Sunset Gorge")
  expect tab.texts(css("#angle")) == ["Straight"]
  tab.reload()
  tab.click("Cowbell Meadow")
  expect tab.texts(css("#angle")) == ["1.5° left"]
}

test "the planner stays inside its card on a narrow phone" {
  tab = open_tab("/")
  tab.resize(each(320, 375), 640)
  tab.click(each("Cowbell Meadow", "The Cup"))
  tab.type("How far Bruno runs", "40")
  finish_run(tab)
  for part in ["html", ".planner", ".pusher", ".gauge"] {
    expect not tab.overflows_horizontally(css(part))
  }
}

test "each athlete's card shows how near the limits the last jump was" {
  tab = open_page()
  expect tab.texts(css(".suit-bruno .gauge")) == ["Reach 1.30 m", "Catches 40.5 km/h"]
  race(tab, with_marks([26, 28, 30, 32]))
  expect tab.texts(css(".suit-bruno .gauge")) == ["Gap 0.51 of 1.30 m", "Sled 43.0 of 40.5 km/h"]
  expect tab.texts(css(".suit-bruno .gauge.over")) == ["Sled 43.0 of 40.5 km/h"]
  expect tab.count(css(".suit-pip .gauge.over")) == 0
}

test "a card's bar is red for a jump that's past a limit, and not for one that's right on it" {
  tab = open_page()
  tab.click("Sunset Gorge")
  race(tab, golden_plan(), track: :gorge)
  expect tab.texts(css(".suit-pip .gauge")) == ["Gap 0.60 of 0.60 m", "Sled 44.5 of 48.0 km/h"]
  expect tab.count(css(".gauge.over")) == 0
  tab.type("How far Pip runs", "46")
  finish_run(tab)
  expect tab.texts(css(".gauge.over")) == ["Gap 0.67 of 0.60 m"]
}

test "a drag that outlasts heat 2 changes only the Meadow's plan, and leaves the result on show" {
  set_time_limit(120s)
  (tab, slider) = (open_cup(), "How far Pip runs")
  finish_run(tab)
  tab.click("On to heat 2")
  tab.click("Push off")
  width = tab.bounding_box(slider).width
  tab.point_at(slider, width * 0.36, 12.0)
  tab.pointer_down()
  tab.point_at(slider, width * 0.5, 12.0)
  wait(25s)
  tab.point_at(slider, width * 0.8, 12.0)
  tab.pointer_up()
  expect marks(tab) == ["14 m", "18 m", "22 m", "26 m"] and tab.is_visible("Heat 2: 24.02")

  tab.pointer_down()
  tab.point_at(slider, width, 12.0)
  tab.pointer_up()
  expect marks(tab) == ["14 m", "18 m", "22 m", "56 m"] and tab.is_visible("Heat 3 of 6")
  tab.click("Cowbell Meadow")
  expect marks(tab) == ["14 m", "18 m", "22 m", "33 m"]
}

fn drag_to(tab: BrowserTab, control: Str, x: F64, is_touch: Bool) {
  if is_touch { tab.finger_move(control, x, 12.0) } else { tab.point_at(control, x, 12.0) }
  wait(500ms)
}

test "whatever is held when the planner moves on to another track, the rest of the drag does nothing" {
  set_time_limit(180s)
  (control, goal, x) = each(
    ("Opening angle", "Opening angle", 200.0),
    ("How far Kofi runs", "How far Kofi runs", 200.0),
    ("How far Kofi runs", "How far Kofi runs", 12.0),
    ("Move Bruno", "Move Kofi", 12.0),
  )
  (is_touch, is_by_other_tab) = (each(false, true), each(false, true))
  tab = if is_touch { open_phone() } else { open_page() }

  // A skip scrolls to the picture, so the planner has to fit on the screen with it.
  if is_touch { tab.resize(390, 1500) }
  tab.click("The Cup")
  finish_run(tab)
  tab.click("On to heat 2")
  if not is_by_other_tab { tab.click("Push off") }

  if is_touch {
    tab.finger_down(control, 12.0, 12.0)
  } else {
    tab.point_at(control, 12.0, 12.0)
    tab.pointer_down()
  }

  drag_to(tab, goal, x / 2.0, is_touch)
  if is_by_other_tab {
    open_page().click("Push off")
  } else {
    tab.fire_event("Skip to the finish", "click")
  }

  expect tab.is_visible("Plan for heat 3, Sunset Gorge")
  saved = tab.stored(:local, "plans")

  drag_to(tab, goal, x, is_touch)
  if is_touch { tab.finger_up() } else { tab.pointer_up() }
  expect tab.stored(:local, "plans") == saved
  expect order(tab) == ["Bruno", "Ingrid", "Kofi", "Pip"]
  expect tab.value("Opening angle") == "0" and tab.value("How far Kofi runs") == "22"
  expect tab.is_visible(css(".result")) != is_by_other_tab
}
