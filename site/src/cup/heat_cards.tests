import test_tabs { BrowserTab }
import ../helpers { advice, finish_run, open_cup, race, verdict }
import ../rules/samples { with_marks }

with test_tabs

fn on_the_push(tab: BrowserTab) -> Text { advice(tab).cut('.').0 }

test "after a heat, nobody is told to run further if they'll be too tired, though practice says so" {
  set_time_limit(120s)
  (plan, in_cup, in_practice) = each(
    (
      with_marks([20, 24, 28, 36]),
      "Everyone got in with ease",
      "Everyone got in with ease, so they can all run further",
    ),
    (with_marks([20, 26, 28, 37]), "That was a bold start", "Pip could run further"),
  )

  tab = open_cup()
  race(tab, plan)
  expect tab.is_visible("Heat 1: 23.15") and on_the_push(tab) == in_cup
  tab.click("Cowbell Meadow")
  finish_run(tab)
  expect on_the_push(tab) == in_practice
}

test "only a track's first heat gets advice to run further, and keeps it when it's watched again" {
  set_time_limit(120s)
  tab = open_cup()
  finish_run(tab)
  expect on_the_push(tab) == "Everyone got in with ease, so they can all run further"
  tab.click("On to heat 2")
  race(tab, with_marks([15, 19, 23, 27]))
  expect tab.is_visible("Heat 2: 23.82") and on_the_push(tab) == "Everyone got in with ease"
  tab.click("Watch heat 1")
  tab.click("Skip to the finish")
  expect on_the_push(tab) == "Everyone got in with ease, so they can all run further"
}

test "through a whole Cup, the coach says to run further only after each track's first heat" {
  set_time_limit(120s)
  tab = open_cup()
  for at, time in ["24.01", "24.02", "27.14", "27.14", "30.75", "30.76"] {
    heat = at + 1
    if heat > 1 { tab.click("On to heat {heat}") }
    finish_run(tab)
    expect verdict(tab)[0] == "Heat {heat}: {time}"
    if heat is 1 | 3 | 5 {
      expect advice(tab).contains("so they can all run further")
    } else {
      expect not advice(tab).contains("further")
    }
  }
}
