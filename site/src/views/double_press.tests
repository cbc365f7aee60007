import json
import test_tabs { BrowserTab, css, wait }
import ../helpers { finish_run, load_plan, marks, open_cup, open_page, race }
import ../rules/course { Course }
import ../rules/logbook { Logbook }
import ../rules/run { Run }
import ../rules/samples { with_marks }
import ../rules/tracks { Track }

with test_tabs

fn scroll_to_foot(tab: BrowserTab) { tab.scroll_by(css(".history h2"), 0.0, 5000.0) }

fn load_twelve_runs(tab: BrowserTab) {
  ride = Run(Course(:meadow), with_marks([22, 26, 30, 34]))
  var book = Logbook()
  for _ in 0..12 { _ = book.record(ride) }
  tab.store(:local, "logbooks", json.encode(Map.of([Track.meadow], track => (track, copy book))))
  load_plan(tab, ride.plan)
}

test "a double click on a heat's Watch replays it, and leaves the next heat's plan alone" {
  set_time_limit(120s)
  tab = open_cup()
  tab.resize(1366, 657)
  race(tab, with_marks([22, 24, 26, 28]))
  tab.click("On to heat 2")
  scroll_to_foot(tab)
  tab.double_click("Watch heat 1")
  expect marks(tab) == ["22 m", "24 m", "26 m", "28 m"]
  tab.click("Skip to the finish")
  tab.click("On to heat 2")
  finish_run(tab)
  expect tab.is_visible("Heat 2: 23.11")
}

test "a double click on Use plan or Watch leaves the marks as that run had them" {
  set_time_limit(120s)
  tab = open_page()
  load_twelve_runs(tab)
  for button in ["Use the plan of run 12", "Watch run 7"] {
    scroll_to_foot(tab)
    tab.double_click(button)
    expect marks(tab) == ["22 m", "26 m", "30 m", "34 m"]
    wait(1s)
  }

  expect tab.is_visible("Run 7")
}
