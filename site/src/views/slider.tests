import random
import test_tabs { BrowserTab, css }
import ../helpers { finish_run, marks, open_phone }
import ../rules/athletes { Athlete }

with test_tabs

// `share` is how far along the slider the finger lands.
fn swipe_up(tab: BrowserTab, slider: Str, share: F64) {
  x = tab.bounding_box(slider).width * share
  tab.finger_down(slider, x, 8.0)
  top = tab.bounding_box(slider).y
  tab.finger_move(slider, x, 8.0 - 250.0)
  tab.finger_up()
  expect tab.bounding_box(slider).y < top - 100.0
}

test "a swipe that scrolls the page from a mark's slider leaves the next heat's plan alone" {
  set_time_limit(120s)
  tab = open_phone()
  tab.click("The Cup")
  finish_run(tab)
  tab.click("On to heat 2")
  swipe_up(tab, "How far Kofi runs", 0.8)
  expect marks(tab) == ["14 m", "18 m", "22 m", "26 m"] and tab.value("How far Kofi runs") == "22"
  tab.reload()
  expect marks(tab) == ["14 m", "18 m", "22 m", "26 m"]
  finish_run(tab)
  expect tab.is_visible("Heat 2: 24.02")
}

test "a swipe leaves the angle and the result alone, and a tap or a sideways drag sets a mark" {
  set_time_limit(120s)
  tab = open_phone()
  finish_run(tab)
  swipe_up(tab, "Opening angle", 0.98)
  expect tab.texts(css("#angle")) == ["Straight"] and tab.is_visible("Your best: 24.01")

  tab.tap("How far Kofi runs")
  expect marks(tab) == ["14 m", "18 m", "33 m", "35 m"]
  width = tab.bounding_box("How far Pip runs").width
  tab.finger_down("How far Pip runs", width * 0.54, 8.0)
  tab.finger_move("How far Pip runs", width, 8.0)
  expect marks(tab) == ["14 m", "18 m", "33 m", "56 m"]
  tab.finger_up()
  expect marks(tab) == ["14 m", "18 m", "33 m", "56 m"]
}

// The finger wobbles, and then goes at a slant, but never so far across that it would be a drag.
fn swipe_anyhow(tab: BrowserTab, part: Str, edit dice: random.Rng) {
  // This leaves room on the screen to swipe either way.
  tab.hover(part)
  tab.scroll_by(part, 0.0, tab.bounding_box(part).y - 400.0)

  // A slider's corners are rounded, so a finger can't land on those.
  box = tab.bounding_box(part)
  (x, y) = (8.0 + (box.width - 16.0) * dice.float(), 1.0 + (box.height - 2.0) * dice.float())
  tab.finger_down(part, x, y)
  tab.finger_move(part, x + 20.0 * (dice.float() - 0.5), y)
  end = (x + 120.0 * (dice.float() - 0.5)).clamp(0.0, box.width)
  tab.finger_move(part, end, y + [-150.0, 150.0][dice.below(2)])
  tab.finger_up()
  expect tab.bounding_box(part).y != box.y
}

// The swipes are drawn here, since a test with parameters would open a page for each.
test "no swipe that scrolls the page changes what it shows or has saved" {
  set_time_limit(180s)
  (venue, seed) = each(("Cowbell Meadow", 1), ("The Cup", 2))
  tab = open_phone()
  tab.click(venue)
  finish_run(tab)
  before = tab.screen()
  var dice = random.new(seed)
  for athlete in Athlete.all {
    (slider, card) = ("How far {athlete.label} runs", css(".pusher.suit-{athlete.name}"))
    for part in ["Opening angle", slider, slider, card] {
      swipe_anyhow(tab, part, edit dice)
      expect tab.screen() == before and tab.stored(:local, "plans") is none
    }
  }
}

test "after a swipe, a slider is still set by the keys or the mouse" {
  (tab, slider) = (open_phone(), "How far Pip runs")
  middle = tab.bounding_box(slider).width / 2.0
  swipe_up(tab, slider, 0.9)
  tab.press_in(slider, "right")
  expect marks(tab)[3] == "27 m"

  tab.point_at(slider, 2.0 * middle - 2.0, 8.0)
  tab.pointer_down()
  tab.point_at(slider, middle, 40.0)
  tab.pointer_up()
  expect marks(tab)[3] == "33 m"
}
