import test_tabs { css, open_tab, role, wait }

with test_tabs

test "each track has its own sky, and the choice outlasts a reload" {
  tab = open_tab("/")
  expect tab.color_at(css("#scene"), 300.0, 4.0).b > 200
  tab.click("Aurora Glacier")
  tab.reload()
  expect tab.is_visible(role(:img, "The sled on Aurora Glacier"))
  expect tab.color_at(css("#scene"), 300.0, 4.0).b < 100
}

test "a run plays out in its own time, and can be skipped" {
  set_time_limit(120s)
  tab = open_tab("/")
  tab.set_frame_rate(4)
  tab.click("Push off")
  wait(23s)
  expect tab.is_visible("Skip to the finish") and not tab.is_visible("Push off")
  wait(2s)
  tab.click("Push off")
  tab.click("Skip to the finish")
  expect tab.is_visible("Push off")
}

test "the sound is off until it's asked for, and a run plays on with it" {
  tab = open_tab("/")
  tab.set_frame_rate(4)
  expect tab.attribute("Sound", "aria-pressed") == "false"
  tab.click("Sound")
  tab.click("Push off")
  wait(4s)
  tab.click("Skip to the finish")
  expect tab.attribute("Sound", "aria-pressed") == "true" and tab.is_visible("Your best: 24.01")
}

test "the page fits a phone, and its sliders stay put when a result appears" {
  tab = open_tab("/")
  tab.resize(360, 740)
  tab.set_frame_rate(4)
  before = tab.bounding_box("Opening angle").y - tab.bounding_box(css(".stage")).y
  tab.click("Push off")
  tab.click("Skip to the finish")
  expect tab.bounding_box("Opening angle").y - tab.bounding_box(css(".stage")).y == before
  expect not tab.overflows_horizontally(css("html"))
  expect not tab.bounding_box(css(".scoreboard")).overlaps(tab.bounding_box(css(".speedometer")))
}

test "nothing that's clicked at random breaks the page" {
  set_time_limit(180s)
  tab = open_tab("/")
  tab.set_frame_rate(2)
  tab.run_random_steps(60)
}
