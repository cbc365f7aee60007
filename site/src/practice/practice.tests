// Practice as it's played on the page.
import test_tabs { css }
import ../helpers { finish_run, load_plan, marks, open_page, race, times, verdict }
import ../rules/plan { Plan }
import ../rules/samples { bold }

with test_tabs

test "Use plan changes the marks at once, but not the run that's on the ice" {
  set_time_limit(120s)
  tab = open_page()
  race(tab, bold)
  load_plan(tab, Plan())
  tab.click("Push off")
  tab.click("Use the plan of run 1")
  expect marks(tab) == ["22 m", "26 m", "30 m", "34 m"]
  tab.click("Skip to the finish")
  expect times(tab) == ["24.01", "22.96"]
  finish_run(tab)
  expect verdict(tab) == ["The time stands: 22.96", "Level with run 1. Gold is 0.01 away."]
}

test "a chosen run isn't compared with itself, and stays chosen until the player leaves" {
  set_time_limit(120s)
  tab = open_page()
  for plan in [bold, Plan()] { race(tab, plan) }
  tab.click("Compare with run 2")
  tab.click("Watch run 2")
  expect tab.texts(css(".against")) == ["against run 1"]
  tab.click("Skip to the finish")
  finish_run(tab)
  expect tab.is_visible("Run 3") and tab.texts(css(".against")) == ["against run 2"]
  for name in ["The Cup", "Cowbell Meadow Silver medal"] { tab.click(name) }
  finish_run(tab)
  expect tab.is_visible("Run 4") and tab.texts(css(".against")) == ["against run 1"]
}
