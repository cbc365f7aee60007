import test_tabs { BrowserTab, css }
import ../helpers { finish_run, marks, open_phone }

with test_tabs

// `share` is how far along the slider the finger lands.
fn swipe_up(tab: BrowserTab, slider: Str, share: F64) {
  x = tab.bounding_box(slider).width * share
  tab.finger_down(slider, x, 8.0)
  top = tab.bounding_box(slider).y
  tab.finger_move(slider, x, 8.0 - 250.0)
  tab.finger_up()
  expect tab.bounding_box(slider).y < top - 100.0
}

test "a swipe that scrolls the page from a mark's slider leaves the next heat's plan alone" {
  set_time_limit(120s)
  tab = open_phone()
  tab.click("The Cup")
  finish_run(tab)
  tab.click("On to heat 2")
  swipe_up(tab, "How far Kofi runs", 0.8)
  expect marks(tab) == ["14 m", "18 m", "22 m", "26 m"] and tab.value("How far Kofi runs") == "22"
  tab.reload()
  expect marks(tab) == ["14 m", "18 m", "22 m", "26 m"]
  finish_run(tab)
  expect tab.is_visible("Heat 2: 24.02")
}

test "a swipe leaves the angle and the result alone, and a tap or a sideways drag sets a mark" {
  set_time_limit(120s)
  tab = open_phone()
  finish_run(tab)
  swipe_up(tab, "Opening angle", 0.98)
  expect tab.texts(css("#angle")) == ["Straight"] and tab.is_visible("Your best: 24.01")

  tab.tap("How far Kofi runs")
  expect marks(tab) == ["14 m", "18 m", "33 m", "35 m"]
  width = tab.bounding_box("How far Pip runs").width
  tab.finger_down("How far Pip runs", width * 0.54, 8.0)
  tab.finger_move("How far Pip runs", width, 8.0)
  expect marks(tab) == ["14 m", "18 m", "33 m", "56 m"]
  tab.finger_up()
  expect marks(tab) == ["14 m", "18 m", "33 m", "56 m"]
}
