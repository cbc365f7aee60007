import test_tabs { BoundingBox, BrowserTab, css, open_tab, wait }
import ../helpers {
  finish_run, load_plan, load_runs, marks, open_cup, open_page, open_phone, race, times,
}
import ../rules/samples { bold, with_marks }

with test_tabs

fn scroll_to_foot(tab: BrowserTab) { tab.scroll_by(css(".history h2"), 0.0, 5000.0) }

test "a double click starts one run, and doesn't skip it" {
  tab = open_tab("/")
  tab.double_click("Push off")
  expect tab.is_visible("Run 1") and tab.is_visible("Skip to the finish")
}

test "a held key or a double click runs just one heat" {
  set_time_limit(120s)
  tab = open_cup()
  tab.focus("Push off")
  tab.key_down("enter")
  for _ in 0..6 { tab.key_repeat("enter") }
  tab.key_up("enter")
  tab.press("enter")
  tab.double_click("On to heat 2")
  expect tab.is_visible("Heat 2 of 6") and times(tab) == ["24.01"]
}

test "a double click on a heat's Watch replays it, and leaves the next heat's plan alone" {
  set_time_limit(120s)
  tab = open_cup()
  tab.resize(1366, 657)
  race(tab, with_marks([22, 24, 26, 28]))
  tab.click("On to heat 2")
  scroll_to_foot(tab)
  tab.double_click("Watch heat 1")
  expect marks(tab) == ["22 m", "24 m", "26 m", "28 m"]
  tab.click("Skip to the finish")
  tab.click("On to heat 2")
  finish_run(tab)
  expect tab.is_visible("Heat 2: 23.11")
}

test "a double click on Use plan or Watch leaves the marks as that run had them" {
  set_time_limit(120s)
  tab = open_page()
  load_runs(tab, List.filled(12, bold))
  load_plan(tab, bold)
  for button in ["Use the plan of run 12", "Watch run 7"] {
    scroll_to_foot(tab)
    tab.double_click(button)
    expect marks(tab) == ["22 m", "26 m", "30 m", "34 m"]
    wait(1s)
  }

  expect tab.is_visible("Run 7")
}

// Scrolls until the button is level with a place in the window, and presses it twice, as near to
// that place as it reaches. A finger never lands on quite the same spot.
fn press_twice(tab: BrowserTab, button: Str, over: BoundingBox, is_touch: Bool) {
  tab.hover(button)
  tab.scroll_by(button, 0.0, tab.bounding_box(button).y - over.y)
  box = tab.bounding_box(button)
  x = (over.x + over.width * 0.7 - box.x).clamp(8.0, box.width - 8.0)
  if not is_touch {
    tab.point_at(button, x, 12.0)
    tab.double_click(button)
    return
  }

  tab.finger_down(button, x, 12.0)
  top = tab.bounding_box(button).y
  tab.finger_up()
  tab.finger_down(css("html"), box.x + x - 5.0, top + 15.0 - tab.bounding_box(css("html")).y)
  tab.finger_up()
}

// The clock and the splits are left out, since they depend on where the chart was pressed.
fn state(tab: BrowserTab) -> List<Text> {
  tab.texts(css(".planner, .buttons, .lines, .history, [aria-selected=true], [aria-pressed=true]"))
}

test "a double press does what a single one does, whichever control the first brings under it" {
  set_time_limit(180s)
  button = each("Watch run 12", "Use the plan of run 12", "Watch this line")
  is_touch = each(false, true)
  tab = if is_touch { open_phone() } else { open_page() }
  if not is_touch { tab.resize(700, 844) }
  load_runs(tab, List.filled(12, bold))
  load_plan(tab, bold)
  scroll_to_foot(tab)
  tab.click(button)
  after_one = state(tab)
  for control in tab.bounding_boxes(css("input, button")) {
    if control.y < 0.0 or control.y > 820.0 { continue }
    wait(1s)
    press_twice(tab, button, control, is_touch)
    expect state(tab) == after_one and tab.is_focused(button)
  }
}

test "a slider that has come under the pointer can be set a moment later" {
  set_time_limit(120s)
  tab = open_page()
  load_runs(tab, List.filled(12, bold))
  load_plan(tab, bold)
  scroll_to_foot(tab)
  tab.double_click("Use the plan of run 12")
  wait(600ms)
  tab.pointer_down()
  tab.pointer_up()
  expect marks(tab) == ["22 m", "46 m", "48 m", "50 m"]
}

test "a double click that closes a question doesn't set the slider behind it" {
  set_time_limit(120s)
  tab = open_cup()
  tab.resize(700, 844)
  finish_run(tab)
  tab.click("New Cup")
  (answer, slider) = (tab.bounding_box("Keep this one"), tab.bounding_box("How far Kofi runs"))
  tab.scroll_by("Keep this one", 0.0, slider.y - answer.y - 6.0)
  expect tab.bounding_box("How far Kofi runs").overlaps(answer)
  tab.double_click("Keep this one")
  expect marks(tab) == ["14 m", "18 m", "22 m", "26 m"]
}
