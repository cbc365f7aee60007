import test_tabs { BrowserTab, css, role, wait }
import ../helpers { load_plan, open_cup, points, race_heats }
import ../rules/samples { bold, reordered, steady_plans, winning_plans }

with test_tabs

fn lines(tab: BrowserTab) -> List<Text> { tab.texts(css(".standings tbody tr")) }
fn best(tab: BrowserTab) -> List<Text> { tab.texts(css(".standings .best")) }

test "a heat's times are shown once ours is over, and the rivals finish if we go out" {
  set_time_limit(120s)
  tab = open_cup()
  load_plan(tab, bold)
  tab.click("Push off")
  wait(2s)
  expect lines(tab)[..2] == ["– Our team – – – – – – –", "– Alpine Express – – – – – – –"]
  tab.click("Skip to the finish")
  after_one: List<Text> = [
    "1 Our team 22.96 – – – – – 22.96 Leader",
    "2 Hotheads 22.98 – – – – – 22.98 +0.02",
    "3 Alpine Express 23.06 – – – – – 23.06 +0.10",
    "4 Polar Post 23.30 – – – – – 23.30 +0.34",
    "5 Snow Geese 23.60 – – – – – 23.60 +0.64",
    "6 Tea Trays 24.01 – – – – – 24.01 +1.05",
  ]
  expect lines(tab) == after_one

  tab.click("On to heat 2")
  tab.click("Push off")
  expect lines(tab) == after_one
  tab.reload()
  expect tab.is_visible("Final standings") and best(tab) == ["No best total yet"]
  expect tab.texts(css(".standings :is(.place, .team, .total, .gap)")).join(", ")
    == "1, Alpine Express, 2:38.83, Leader, 2, Polar Post, 2:40.08, +1.25, "
      + "3, Snow Geese, 2:41.71, +2.88, 4, Tea Trays, 2:43.82, +4.99, "
      + "–, Hotheads, Out in heat 4, –, Our team, Out in heat 2"
  expect lines(tab)[5] == "– Our team 22.96 No time – – – – Out in heat 2"
}

test "Hotheads aren't seen to go out until our heat 4 is over" {
  set_time_limit(120s)
  tab = open_cup()
  race_heats(tab, steady_plans()[..3])
  tab.click("On to heat 4")
  tab.click("Push off")
  expect lines(tab)[0] == "1 Hotheads 22.98 23.03 26.31 – – – 1:12.32 Leader"
  tab.click("Skip to the finish")
  expect lines(tab)[5] == "– Hotheads 22.98 23.03 26.31 No time – – Out in heat 4"

  // Watching an earlier heat hides nothing.
  tab.click("Watch heat 1")
  expect lines(tab)[5].ends_with("Out in heat 4")
}

test "the best total and its medal outlast slower Cups, and wait for the last heat to end" {
  set_time_limit(240s)
  tab = open_cup()
  race_heats(tab, steady_plans())
  expect tab.texts(css(".standings .place")) == ["1", "2", "2", "4", "5", "–"]
  expect lines(tab)[1] == "2 Our team 23.30 23.30 26.53 26.55 30.19 30.21 2:40.08 +1.25"
  expect best(tab) == ["Best total: 2:40.08"] and tab.count(css(".best .silver")) == 1

  tab.click("New Cup")
  race_heats(tab, winning_plans()[..5])
  tab.click("On to heat 6")
  load_plan(tab, winning_plans()[5], track: :glacier)
  tab.click("Push off")
  expect best(tab) == ["Best total: 2:40.08"] and tab.count(css(".medal.gold")) == 0
  tab.click("Skip to the finish")
  expect lines(tab)[..2] == [
    "1 Our team 22.98 23.12 26.29 26.34 29.99 30.04 2:38.76 Leader",
    "2 Alpine Express 23.06 23.09 26.32 26.33 30.00 30.03 2:38.83 +0.07",
  ]

  tab.click("New Cup")
  race_heats(tab, steady_plans())
  tab.reload()
  expect best(tab) == ["Best total: 2:38.76"] and tab.count(css(".best .gold")) == 1
  expect tab.count(css("[role=tab] .medal")) == 1
  expect tab.count(css("[role=tab][aria-selected=true] .gold")) == 1

  for width in [320, 641, 901] {
    tab.resize(width, 700)
    expect not tab.overflows_horizontally(css("html, .standings div, [role=tablist]"))
  }
}

test "a Cup that's under way is given up only if the player agrees" {
  set_time_limit(120s)
  tab = open_cup()
  load_plan(tab, reordered)
  tab.click("Push off")

  // It's under way even while its first heat is on the ice.
  tab.click("New Cup")
  tab.click("Keep this one")
  tab.click("Skip to the finish")
  tab.click("New Cup")
  tab.click("Keep this one")
  expect lines(tab)[0] == "1 Our team 22.88 – – – – – 22.88 Leader"
  expect points(tab) == ["1 point", "3 points", "9 points", "12 points"]

  tab.click("New Cup")
  tab.click("Start again")
  expect tab.is_visible("Heat 1 of 6") and lines(tab)[0] == "– Our team – – – – – – –"
  expect points(tab) == ["0 points", "0 points", "0 points", "0 points"]
}
