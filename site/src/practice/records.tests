import test_tabs { BrowserTab, css, wait }
import ../helpers { finish_run, load_plan, load_runs, open_page, race, times }
import ../rules/plan { Plan }
import ../rules/samples {
  bold, crashing_plan, glacier_plans, plan_of, reordered, usual_order, with_marks,
}

with test_tabs

fn board(tab: BrowserTab) -> Text { tab.texts(css(".records dd, .records p")).join(", ") }
fn marked(tab: BrowserTab) -> List<Text> { tab.texts(css(".history .record")) }
fn held(tab: BrowserTab) -> List<Text> { tab.texts(css(".result .held")) }

fn records(splits: [Str]) -> List<Text> { splits.map(split => "{split} (record)") }

const first_board = "7.18, run 1, 7.12, run 1, 5.25, run 1, 4.46, run 1, 24.01, level with the best"

const glacier_board =
  "6.75, run 1, 9.93, run 3, 7.01, run 2, 6.11, run 2, 29.80, 0.16 under the best"

test "each record goes to the run with the best split, once that run is over" {
  set_time_limit(120s)
  tab = open_page()
  expect board(tab) == "No records yet"
  tab.click("Push off")
  expect board(tab) == "No records yet"
  tab.click("Skip to the finish")
  expect board(tab) == first_board
  expect tab.texts(css(".records dt")) == ["Start", "Upper", "Middle", "Lower", "Dream time"]

  load_plan(tab, bold)
  tab.click("Push off")
  wait(22s)
  expect board(tab) == first_board
  wait(2s)
  expect board(tab)
    == "6.75, run 2, 6.72, run 2, 5.11, run 2, 4.38, run 2, 22.96, level with the best"

  race(tab, reordered)
  third_board = "6.75, run 2, 6.69, run 3, 5.06, run 3, 4.35, run 3, 22.85, 0.03 under the best"
  expect board(tab) == third_board
  tab.click("Watch run 3")
  expect board(tab) == third_board
}

test "the logbook marks the splits that hold records, but not while a new run is on the ice" {
  set_time_limit(120s)
  tab = open_page()
  race(tab, bold)
  load_plan(tab, reordered)
  tab.click("Push off")
  expect marked(tab) == records(["6.75", "6.72", "5.11", "4.38"])
  tab.click("Skip to the finish")
  expect marked(tab) == records(["6.69", "5.06", "4.35", "6.75"])
}

test "a result names the records that its run holds now, also when it's watched again" {
  set_time_limit(120s)
  tab = open_page()
  for plan in [Plan(), bold] {
    race(tab, plan)
    expect held(tab) == ["Records: Start, Upper, Middle, Lower"]
  }

  race(tab, reordered)
  expect held(tab) == ["Records: Upper, Middle, Lower"]
  tab.click("Watch run 2")
  tab.click("Skip to the finish")
  expect held(tab) == ["Record: Start"]
  tab.click("Watch run 1")
  tab.click("Skip to the finish")
  expect held(tab).is_empty() and tab.is_visible("The time stands: 24.01")
}

test "a tie stays with the earlier run" {
  set_time_limit(120s)
  tab = open_page()
  race(tab, bold)
  race(tab, plan_of(5, usual_order, [22, 26, 30, 34]))
  expect board(tab)
    == "6.75, run 1, 6.71, run 2, 5.11, run 1, 4.38, run 1, 22.95, level with the best"
  expect held(tab) == ["Record: Upper"]
  expect tab.texts(css(".reading"))[..5] == ["2", "6.75", "6.71 (record)", "5.11", "4.38"]
  expect marked(tab) == records(["6.71", "6.75", "5.11", "4.38"])
}

test "a run with no time sets no record" {
  set_time_limit(120s)
  tab = open_page()
  tab.click("Aurora Glacier")
  load_runs(tab, [with_marks([22, 26, 30, 56]), crashing_plan()], track: :glacier)
  expect board(tab) == "No records yet" and marked(tab).is_empty()
}

test "the dream time wins no medal and isn't the best time, and each track has its own records" {
  set_time_limit(120s)
  tab = open_page()
  tab.click("Aurora Glacier")
  for plan in glacier_plans() { race(tab, plan, track: :glacier) }
  expect board(tab) == glacier_board
  expect tab.count(css("[role=tab] .silver")) == 1 and tab.count(css(".medal.gold")) == 0
  tab.click("Back to the start")
  expect tab.texts(css(".briefing p")) == ["Your best here is 29.96"]
  for name in ["Cowbell Meadow", "Sunset Gorge"] {
    tab.click(name)
    expect board(tab) == "No records yet"
  }
}

// The last version of the page without records saved this, after the three glacier plans.
const earlier_books: [u8] = embed "../rules/golden/before_records.json"

test "the runs in a logbook that was saved before there were records count" {
  set_time_limit(120s)
  tab = open_page()
  tab.click("Aurora Glacier")
  tab.store(:local, "logbooks", earlier_books.utf8_lossy())
  tab.reload()
  expect board(tab) == glacier_board and tab.count(css(".toast")) == 0
}

test "records stay when their runs drop out of a full logbook, and outlast a reload" {
  set_time_limit(120s)
  tab = open_page()
  tab.click("Aurora Glacier")
  load_runs(tab, glacier_plans() + List.filled(37, Plan()), track: :glacier)
  for _ in 0..3 {
    tab.click("Push off")
    expect board(tab) == glacier_board
    tab.click("Skip to the finish")
  }

  expect tab.is_visible("Run 43") and board(tab) == glacier_board
  tab.reload()
  expect board(tab) == glacier_board
  tab.click("Run")
  expect times(tab)[..2] == ["29.96", "30.74"]
  expect [1, 2, 3, 4, 5].filter(number => tab.is_visible("Watch run {number}")) == [2, 5]
  expect marked(tab) == records(["7.01", "6.11"])
}

test "neither a heat nor a friend's run sets a record, and the Cup shows none" {
  set_time_limit(120s)
  tab = open_page()
  finish_run(tab)
  tab.click("The Cup")
  race(tab, bold)
  expect tab.is_visible("Heat 1: 22.96") and tab.count(css(".records")) == 0

  // The heat has the same number as the run that holds the records.
  expect marked(tab).is_empty() and held(tab).is_empty()
  tab.click("Cowbell Meadow")
  expect board(tab) == first_board
  tab.visit("/?challenge=meadow_0_bruno-22_ingrid-26_kofi-30_pip-34")
  expect tab.texts(css(".briefing p")) == ["Your friend's time to beat is 22.96"]
  expect board(tab) == first_board
}

test "while two tabs race at once, each leaves out just its own run" {
  set_time_limit(120s)
  (first, second) = (open_page(), open_page())
  load_plan(first, bold)
  first.click("Push off")
  load_plan(second, reordered)
  second.click("Push off")
  expect board(first)
    == "6.78, run 2, 6.69, run 2, 5.06, run 2, 4.35, run 2, 22.88, level with the best"
  expect board(second)
    == "6.75, run 1, 6.72, run 1, 5.11, run 1, 4.38, run 1, 22.96, level with the best"

  for tab in [first, second] {
    tab.click("Skip to the finish")
    expect board(tab)
      == "6.75, run 1, 6.69, run 2, 5.06, run 2, 4.35, run 2, 22.85, 0.03 under the best"
  }
}

test "the records are above the logbook, and they and its marks fit a window of any width" {
  set_time_limit(120s)
  tab = open_page()
  tab.click("Aurora Glacier")
  load_runs(tab, each(glacier_plans()[..1], glacier_plans()[..]), track: :glacier)
  for width in [320, 641, 1280] {
    tab.resize(width, 640)
    panel = tab.bounding_box(css(".records"))
    expect panel.y + panel.height <= tab.bounding_box(css(".history")).y
    expect not tab.overflows_horizontally(css("html, .records, .records div, .history tbody tr"))
    for row in tab.bounding_boxes(css(".history tbody tr")) { expect row.height < 130.0 }
  }
}
