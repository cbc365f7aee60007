// The Cup as it's played on the page.
import json
import test_tabs { css, role, wait }
import ../helpers {
  advice, finish_run, load_plan, marks, open_cup, open_page, points, race, race_heats, splits,
  times, verdict,
}
import ../rules/cup { Cup }
import ../rules/plan { Plan }
import ../rules/samples { bold, reordered, steady_plans, with_marks }

with test_tabs

test "a heat is raced against Alpine Express, and tired legs put us out of the next" {
  set_time_limit(120s)
  tab = open_cup()
  expect tab.is_visible("Heat 1 of 6") and tab.is_visible("No heats here yet.")
  race(tab, bold)
  expect verdict(tab)
    == ["Heat 1: 22.96", "0.10 faster than Alpine Express. That puts us first, with 22.96."]
  expect tab.is_visible("against Alpine Express")
  expect tab.texts(css(".lines li")) == ["heat 1", "Alpine Express"]

  tab.click("On to heat 2")
  expect tab.texts(css(".lines li")) == ["Alpine Express", "others"]
  finish_run(tab)
  expect verdict(tab) == ["No time", "Kofi was left behind. We're out of the Cup."]
  expect advice(tab)
    == "The sled was doing 42.4 km/h, and Kofi can catch 42.0. Try an earlier mark."
  expect times(tab) == ["3 of 4 aboard", "22.96"]
}

test "practice between heats is fresh, and a heat is watched again just as it ran" {
  set_time_limit(120s)
  tab = open_cup()
  race(tab, bold)
  tab.click("Cowbell Meadow")
  finish_run(tab)
  expect tab.is_visible("Run 1") and times(tab) == ["22.96"]
  expect advice(tab).starts_with("That was a bold start.")

  tab.click("The Cup")
  race(tab, with_marks([22, 24, 27, 29]))
  expect splits(tab) == ["6.81", "6.77", "5.12", "4.40"]
  tab.click("On to heat 3")
  expect tab.is_visible(role(:img, "The sled on Sunset Gorge"))

  tab.reload()
  tab.click("Watch heat 2")
  expect tab.is_visible(role(:img, "The sled on Cowbell Meadow"))
  tab.click("Skip to the finish")
  expect tab.texts(role(:timer)) == ["23.10"] and times(tab) == ["23.10", "22.96"]

  // Alpine Express took 23.09 in this heat, and 23.06 in the one before.
  expect verdict(tab)
    == ["Heat 2: 23.10", "0.01 slower than Alpine Express. That puts us second, with 46.06."]
}

test "after a track's last heat, the planner is for the next track" {
  set_time_limit(120s)
  tab = open_cup()
  race_heats(tab, steady_plans()[..2])
  expect marks(tab) == ["14 m", "18 m", "22 m", "26 m"]
  expect tab.is_visible("Plan for heat 3, Sunset Gorge")
  tab.type("Opening angle", "-10")
  expect tab.is_visible("Heat 3 of 6")
  tab.click("Sunset Gorge")
  expect tab.texts(css("#angle")) == ["1.0° left"]
  tab.click("Cowbell Meadow")
  expect tab.texts(css("#angle")) == ["Straight"]
}

test "while an earlier heat is watched, the planner is for the next one, on its own track" {
  set_time_limit(120s)
  tab = open_cup()
  race_heats(tab, List.filled(3, Plan()))
  tab.click("Watch heat 1")
  expect tab.is_visible(role(:img, "The sled on Cowbell Meadow"))
  expect tab.is_visible("Plan for heat 4, Sunset Gorge")
  expect points(tab) == ["0 points", "0 points", "4 points", "12 points"]

  tab.type("How far Pip runs", "30")
  tab.click("Skip to the finish")
  expect verdict(tab)[0] == "Heat 1: 24.01"
  tab.click("On to heat 4")
  expect marks(tab) == ["14 m", "18 m", "22 m", "30 m"]
  finish_run(tab)
  expect verdict(tab)[0] == "Heat 4: 27.14"
  tab.click("Cowbell Meadow")
  expect marks(tab) == ["14 m", "18 m", "22 m", "26 m"]
}

test "a heat enters no logbook, wins no track medal and makes no link" {
  set_time_limit(120s)
  tab = open_cup()
  race(tab, reordered)
  expect times(tab) == ["22.88"] and tab.count(css(".medal")) == 0
  expect not tab.is_visible("Challenge a friend") and tab.count(css(".actions button")) == 1
  tab.click("Cowbell Meadow")
  expect tab.is_visible("No runs here yet.") and tab.count(css("[role=tab] .medal")) == 0
  expect tab.stored(:local, "logbooks") is none
}

test "a heat on the ice hides no practice run that has its number" {
  set_time_limit(120s)
  tab = open_page()
  race(tab, bold)
  tab.click("The Cup")
  tab.click("Push off")
  expect times(tab).is_empty() and tab.count(css("[role=tab] .silver")) == 1
}

test "a friend's link opens on its track, and has no part in the Cup" {
  set_time_limit(120s)
  tab = open_cup()
  tab.visit("/?challenge=meadow_0_bruno-22_ingrid-26_kofi-30_pip-34")
  expect tab.texts(css(".lines li")) == ["your friend"]
  tab.click("The Cup")
  expect tab.texts(css(".lines li")) == ["Alpine Express"]
}

test "a heat counts from the moment it sets off, however it's interrupted" {
  set_time_limit(120s)
  tab = open_cup()
  race(tab, bold)
  tab.click("On to heat 2")
  tab.click("Push off")
  wait(1s)
  expect times(tab) == ["22.96"]
  match each("reload", "practice", "watch") {
    "reload" => tab.reload()
    "practice" => for name in ["Sunset Gorge", "The Cup"] { tab.click(name) }
    else => tab.click("Watch heat 1")
  }

  expect times(tab) == ["3 of 4 aboard", "22.96"]
}

test "a heat that one tab has run can't be run in another" {
  set_time_limit(120s)
  (first, second) = (open_cup(), open_cup())
  expect second.is_visible("Heat 1 of 6")
  load_plan(first, bold)
  first.click("Push off")
  expect second.is_visible("Heat 2 of 6")
  expect points(second) == ["2 points", "6 points", "10 points", "14 points"]

  // The second tab runs heat 2 while the first is still watching heat 1.
  race(second, with_marks([22, 24, 27, 29]))
  expect times(first).is_empty()
  first.click("Skip to the finish")
  expect verdict(first)[0] == "Heat 1: 22.96" and first.is_visible("On to heat 3")
  for tab in [first, second] {
    expect times(tab) == ["23.10", "22.96"]
    expect points(tab) == ["2 points", "5 points", "8 points", "11 points"]
  }
}

test "a heat leaves the screen if another tab starts a new Cup" {
  set_time_limit(120s)
  tab = open_cup()
  race(tab, bold)
  tab.click("On to heat 2")
  tab.click("Push off")
  tab.store(:local, "cup", json.encode(Cup()))
  expect tab.is_visible("Heat 1 of 6") and tab.count(role(:timer)) == 0
}

test "nothing that's clicked at random breaks a Cup" {
  set_time_limit(180s)
  tab = open_cup()
  race_heats(tab, steady_plans()[..2])
  tab.set_frame_rate(2)
  tab.run_random_steps(60)
}
