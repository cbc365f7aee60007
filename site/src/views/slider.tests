import test_tabs { BrowserTab, css }
import ../helpers { finish_run, marks, open_phone }

with test_tabs

// `share` is how far along the slider the finger lands.
fn swipe_up(tab: BrowserTab, slider: Str, share: F64) {
  x = tab.bounding_box(slider).width * share
  tab.finger_down(slider, x, 8.0)
  top = tab.bounding_box(slider).y
  tab.finger_move(slider, x, 8.0 - 250.0)
  tab.finger_up()
  expect tab.bounding_box(slider).y < top - 100.0
}

test "a swipe that scrolls the page from a mark's slider leaves the next heat's plan alone" {
  set_time_limit(120s)
  tab = open_phone()
  tab.click("The Cup")
  finish_run(tab)
  tab.click("On to heat 2")
  swipe_up(tab, "How far Kofi runs", 0.8)
  expect marks(tab) == ["14 m", "18 m", "22 m", "26 m"] and tab.value("How far Kofi runs") == "22"
  tab.reload()
  expect marks(tab) == ["14 m", "18 m", "22 m", "26 m"]
  finish_run(tab)
  expect tab.is_visible("Heat 2: 24.02")
}

test "a swipe leaves the angle and the result alone, and a tap or a sideways drag sets a mark" {
  set_time_limit(120s)
  tab = open_phone()
  finish_run(tab)
  swipe_up(tab, "Opening angle", 0.98)
  expect tab.texts(css("#angle")) == ["Straight"] and tab.is_visible("Your best: 24.01")

  tab.tap("How far Kofi runs")
  expect marks(tab) == ["14 m", "18 m", "33 m", "35 m"]
  width = tab.bounding_box("How far Pip runs").width
  tab.finger_down("How far Pip runs", width * 0.54, 8.0)
  tab.finger_move("How far Pip runs", width, 8.0)
  expect marks(tab) == ["14 m", "18 m", "33 m", "56 m"]
  tab.finger_up()
  expect marks(tab) == ["14 m", "18 m", "33 m", "56 m"]
}

type Percent = Int where 1 <= it <= 99
type Drift = Int where -10 <= it <= 10

// The finger wobbles sideways by `wobble` pixels before it sets off, and then goes at a `slant`.
data Swipe { across: Percent, down: Percent, wobble: Drift, slant: Drift, is_upward: Bool }

// This finds the controls on the page, so it covers any that are added.
test "no swipe that scrolls the page changes what it shows or has saved" (
  swipe: Swipe,
  is_in_cup: Bool,
) {
  set_time_limit(120s)
  tab = open_phone()
  if is_in_cup { tab.click("The Cup") }
  finish_run(tab)
  (before, planner) = (tab.screen(), css(".planner"))
  corner = tab.bounding_box(planner)
  for part in tab.bounding_boxes(css(".planner :is(input, .limits)")) {
    x = part.x - corner.x + part.width * F64(swipe.across) / 100.0
    y = part.y - corner.y + part.height * F64(swipe.down) / 100.0
    tab.scroll_by(planner, 0.0, tab.bounding_box(planner).y + y - 500.0)
    tab.finger_down(planner, x, y)
    top = tab.bounding_box(planner).y
    tab.finger_move(planner, x + F64(swipe.wobble), y)
    end = (x + 8.0 * F64(swipe.slant)).clamp(0.0, corner.width)
    tab.finger_move(planner, end, if swipe.is_upward { y - 150.0 } else { y + 150.0 })
    tab.finger_up()
    expect tab.bounding_box(planner).y != top
    expect tab.screen() == before and tab.stored(:local, "plans") is none
  }
}
