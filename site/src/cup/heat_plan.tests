import test_tabs { BrowserTab, css }
import ../helpers { finish_run, load_plan, open_cup, order, points, race }
import ../rules/samples { bold, reordered }

with test_tabs

fn card(tab: BrowserTab, name: Str) -> List<Text> { tab.texts(css(".pusher.suit-{name} small")) }

test "a card shows the tired speeds for the next heat, and its bars those that were judged" {
  set_time_limit(120s)
  tab = open_cup()
  load_plan(tab, bold)
  tab.click("Push off")
  expect points(tab) == ["0 points", "0 points", "0 points", "0 points"]
  tab.click("Skip to the finish")
  expect points(tab) == ["2 points", "6 points", "10 points", "14 points"]
  expect card(tab, "kofi")[..3]
    == ["105 kg, runs 39.0 km/h", "10 points, catches 42.0 km/h", "Mark adds 10"]
  expect card(tab, "kofi")[4].ends_with(" of 43.0 km/h") and tab.count(css(".gauge.over")) == 0

  tab.click("Cowbell Meadow")
  expect card(tab, "kofi") == ["105 kg, runs 40.0 km/h", "Reach 1.20 m", "Catches 43.0 km/h"]

  tab.click("The Cup")
  finish_run(tab)
  expect tab.texts(css(".gauge.over")) == ["Sled 42.4 of 42.0 km/h"]
  expect tab.texts(css(".suit-kofi .legs small")) == ["10 points, catches 42.0 km/h"]
}

test "each athlete keeps their own points when the order changes" {
  set_time_limit(120s)
  tab = open_cup()
  race(tab, reordered)
  expect points(tab) == ["1 point", "3 points", "9 points", "12 points"]
  tab.press_in("Move Pip", "space")
  for _ in 0..3 { tab.press("down") }
  tab.press("space")
  expect order(tab) == ["Bruno", "Ingrid", "Kofi", "Pip"]
  expect points(tab) == ["3 points", "9 points", "12 points", "1 point"]
  tab.type("How far Bruno runs", "15")
  expect tab.texts(css(".legs small + small"))
    == ["Mark adds 0", "Mark adds 3", "Mark adds 9", "Mark adds 12"]
}
