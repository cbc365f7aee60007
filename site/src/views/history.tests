import test_tabs { BrowserTab, css, role }
import ../helpers { finish_run, load_runs, marks, open_page, race, times }
import ../rules/plan { Plan }
import ../rules/samples { bold, crashing_plan, with_marks }

with test_tabs

fn after_three_runs() -> BrowserTab {
  tab = open_page()
  race(tab, bold)
  race(tab, with_marks([22, 26, 30, 56]))
  race(tab, with_marks([14, 18, 22, 26]))
  tab
}

test "runs are listed newest first, with their splits and plans, and outlast a reload" {
  tab = after_three_runs()
  tab.reload()
  expect times(tab) == ["24.01", "3 of 4 aboard", "22.96"]
  expect tab.texts(css(".history .time.ahead")) == ["22.96"]
  expect tab.count(css(".history .medal")) == 1 and tab.count(css(".time.ahead .silver")) == 1
  expect tab.texts(css(".reading"))[..5] == ["3", "7.18", "7.12", "5.25", "4.46"]
  expect tab.texts(css(".jump"))[4..8] == ["Bruno 22", "Ingrid 26", "Kofi 30", "Pip 56 (missed)"]
  tab.click("Time")
  expect times(tab) == ["22.96", "24.01", "3 of 4 aboard"]
}

test "the list stays sorted as it was through a visit to the Cup" {
  tab = after_three_runs()
  tab.click("Time")
  for name in ["The Cup", "Cowbell Meadow Silver medal"] { tab.click(name) }
  expect times(tab) == ["22.96", "24.01", "3 of 4 aboard"]
}

test "an earlier run can be watched, compared with, or planned again" {
  set_time_limit(120s)
  tab = after_three_runs()
  tab.click("Compare with run 2")
  expect tab.is_visible("against run 2, which had no time")
  tab.click("Compare with run 2")
  expect tab.is_visible("against run 1")

  tab.click("Watch run 1")
  expect times(tab).size == 3
  tab.click("Skip to the finish")
  expect tab.texts(role(:timer)) == ["22.96"] and times(tab).size == 3
  expect tab.texts(css(".margin.ahead")) == ["−0.43", "−0.40", "−0.14", "−0.08"]

  tab.click("Use the plan of run 2")
  expect marks(tab) == ["22 m", "26 m", "30 m", "56 m"]
}

test "a run that's chosen for comparing on one track isn't chosen on the next" {
  tab = open_page()
  finish_run(tab)
  tab.click("Sunset Gorge")
  finish_run(tab)
  tab.click("Compare with run 1")
  expect tab.attribute("Compare with run 1", "aria-pressed") == "true"
  tab.click("Cowbell Meadow")
  expect tab.attribute("Compare with run 1", "aria-pressed") == "false"
}

// Enough slow plans to fill a logbook, with a faster one for the run numbered `best`.
fn forty_plans(best: Int) -> List<Plan> {
  List.filled_by(40, at => if at + 1 == best { with_marks([18, 22, 26, 30]) } else { Plan() })
}

test "a new best in a full logbook races the old one, though that's the oldest run" {
  set_time_limit(120s)
  tab = open_page()
  load_runs(tab, forty_plans(1))
  race(tab, bold)
  expect tab.is_visible("Run 41")
  expect tab.texts(css(".result .summary")) == ["0.42 faster than run 1. Gold is 0.01 away."]
}

test "a run in a full logbook races the one that was chosen, though that's the oldest" {
  set_time_limit(120s)
  tab = open_page()
  load_runs(tab, forty_plans(35))
  tab.click("Run")
  tab.click("Compare with run 1")
  race(tab, bold)
  expect tab.texts(css(".against")) == ["against run 1"]
  expect tab.texts(css(".result .summary")) == ["1.05 faster than run 1. Gold is 0.01 away."]
  expect tab.attribute("Compare with run 1", "aria-pressed") == "true"

  // Once it's let go, it's the oldest run like any other.
  tab.click("Compare with run 1")
  finish_run(tab)
  expect tab.is_visible("Watch run 3") and not tab.is_visible("Watch run 1")
}

test "a run isn't listed until it's over, and counts once even if it's interrupted" {
  tab = open_page()
  tab.click("Push off")
  expect times(tab).is_empty() and tab.is_visible("No runs here yet.")
  tab.click("Aurora Glacier")
  race(tab, crashing_plan(), track: :glacier)
  expect times(tab) == ["Overturned"]
  tab.click("Cowbell Meadow")
  expect times(tab) == ["24.01"]
  tab.click("Push off")
  tab.reload()
  expect times(tab) == ["24.01", "24.01"]
}

test "two tabs that race at once both get into the logbook, and don't disturb each other" {
  set_time_limit(120s)
  (first, second) = (open_page(), open_page())
  first.click("Push off")
  second.type("How far Bruno runs", "26")
  finish_run(second)
  second.click("Sunset Gorge")
  first.click("Skip to the finish")
  expect first.is_visible("Run 1") and first.texts(role(:timer)) == ["24.01"]
  expect times(first) == ["1 of 4 aboard", "24.01"]
}

test "a run takes a few lines on a phone, and loses none of its figures" {
  set_time_limit(120s)
  tab = after_three_runs()
  tab.resize(each(320, 390), 640)
  for card in tab.bounding_boxes(css(".history tbody tr")) { expect card.height < 130.0 }
  expect tab.texts(css(".reading"))[..5] == ["3", "7.18", "7.12", "5.25", "4.46"]
  expect not tab.overflows_horizontally(css(".history tbody tr"))
}
