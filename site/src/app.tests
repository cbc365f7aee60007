import test_tabs { css, open_tab, role, wait }
import ./helpers { finish_run, marks, open_page, order, times, verdict }

with test_tabs

test "the first two runs go as README.md shows them" {
  tab = open_page()
  expect tab.is_visible(role(:img, "The sled on Cowbell Meadow")) and tab.is_visible("Straight")
  expect order(tab) == ["Bruno", "Ingrid", "Kofi", "Pip"]
  expect marks(tab) == ["14 m", "18 m", "22 m", "26 m"]
  finish_run(tab)
  expect verdict(tab)[0] == "Your best: 24.01"

  for (name, meters) in [("Bruno", "22"), ("Ingrid", "26"), ("Kofi", "30"), ("Pip", "34")] {
    tab.type("How far {name} runs", meters)
  }

  finish_run(tab)
  expect verdict(tab) == ["Your best: 22.96", "1.05 faster than run 1. Gold is 0.01 away."]
  expect times(tab) == ["22.96", "24.01"]
  expect tab.texts(css(".reading")).join(" ").replace(" (record)", "")
    == "2 6.75 6.72 5.11 4.38 1 7.18 7.12 5.25 4.46"
}

test "each track has its own sky, and the choice outlasts a reload" {
  tab = open_tab("/")
  expect tab.color_at(css("#scene"), 300.0, 4.0).b > 200
  tab.click("Aurora Glacier")
  tab.reload()
  expect tab.is_visible(role(:img, "The sled on Aurora Glacier"))
  expect tab.color_at(css("#scene"), 300.0, 4.0).b < 100
}

test "a run plays out in its own time, and can be skipped" {
  set_time_limit(120s)
  tab = open_tab("/")
  tab.set_frame_rate(4)
  tab.click("Push off")
  wait(23s)
  expect tab.is_visible("Skip to the finish") and not tab.is_visible("Push off")
  wait(2s)
  tab.click("Push off")
  tab.click("Skip to the finish")
  expect tab.is_visible("Push off")
}

test "the sound is off until it's asked for, and a run plays on with it" {
  tab = open_tab("/")
  tab.set_frame_rate(4)
  expect tab.attribute("Sound", "aria-pressed") == "false"
  tab.click("Sound")
  tab.click("Push off")
  wait(4s)
  tab.click("Skip to the finish")
  expect tab.attribute("Sound", "aria-pressed") == "true" and tab.is_visible("Your best: 24.01")
}

test "the page fits a phone, and its sliders stay put when a result appears" {
  tab = open_tab("/")
  tab.resize(360, 740)
  tab.set_frame_rate(4)
  before = tab.bounding_box("Opening angle").y - tab.bounding_box(css(".stage")).y
  tab.click("Push off")
  tab.click("Skip to the finish")
  expect tab.bounding_box("Opening angle").y - tab.bounding_box(css(".stage")).y == before
  expect not tab.overflows_horizontally(css("html"))
  expect not tab.bounding_box(css(".scoreboard")).overlaps(tab.bounding_box(css(".speedometer")))
}

test "nothing that's clicked at random breaks the page" {
  set_time_limit(180s)
  tab = open_tab("/")
  tab.set_frame_rate(2)
  tab.run_random_steps(60)
}
