import json
import test_tabs { BrowserTab, css }
import ../helpers { open_cup, race }
import ../rules/cup { Cup }
import ../rules/plan { Plan }
import ../rules/samples { bold, steady_plans, winning_plans, with_marks }

with test_tabs

fn after_heats(plans: [Plan]) -> BrowserTab {
  var cup = Cup()
  for at, plan in plans { _ = cup.run_heat(at + 1, plan) }
  tab = open_cup()
  tab.store(:local, "cup", json.encode(cup))
  tab
}

fn headline(tab: BrowserTab) -> List<Text> { tab.texts(css(".podium hgroup > *")) }
fn steps(tab: BrowserTab) -> List<Text> { tab.texts(css(".block")) }

test "the last heat leads to the podium, which stays until a new Cup is started" {
  set_time_limit(120s)
  tab = after_heats(winning_plans()[..5])
  race(tab, winning_plans()[5], track: :glacier)
  expect tab.texts(css(".result .summary"))
    == ["0.01 slower than Alpine Express. That puts us first, with 2:38.76."]
  expect tab.count(css(".result .gold")) == 1 and tab.count(css(".podium")) == 0

  tab.click("To the podium")
  expect headline(tab)
    == ["Gold in the Cup!", "We finish first, with 2:38.76. That's our best total."]
  expect steps(tab) == ["1 Our team 2:38.76", "2 Alpine Express 2:38.83", "3 Polar Post 2:40.08"]
  expect tab.count(css(".confetti")) == 1 and not tab.is_visible("Push off")

  // A heat that's watched again says how things stood then.
  tab.click("Watch heat 2")
  tab.click("Skip to the finish")
  expect tab.texts(css(".result .summary"))
    == ["0.03 slower than Alpine Express. That puts us second, with 46.10."]
  expect tab.count(css(".result .medal")) == 0

  tab.reload()
  tab.click("Start a new Cup")
  expect tab.is_visible("Heat 1 of 6") and tab.count(css(".podium")) == 0
}

test "teams that share a place share its medal, and nobody is third" {
  set_time_limit(120s)
  tab = after_heats(steady_plans())
  expect headline(tab)[0] == "Silver in the Cup!"
  expect steps(tab) == ["1 Alpine Express 2:38.83", "2 Our team 2:40.08", "2 Polar Post 2:40.08"]
}

test "four teams fit the podium on a phone" {
  set_time_limit(120s)
  tab = after_heats(List.filled(6, with_marks([17, 20, 23, 26])))
  tab.resize(320, 640)
  expect headline(tab)[0] == "Bronze in the Cup!"
  expect steps(tab)[2..] == ["3 Our team 2:41.71", "3 Snow Geese 2:41.71"]
  expect not tab.overflows_horizontally(css(".podium ol, .block"))
}

test "fourth place wins nothing, though its total is kept" {
  set_time_limit(120s)
  tab = after_heats(List.filled(6, Plan()))
  expect headline(tab)
    == ["No medal this time", "We finish fourth, with 2:43.82. That's our best total."]
  expect tab.is_visible("Best total: 2:43.82") and tab.count(css(".medal, .confetti")) == 0
}

test "a team that's out watches the rivals take the medals" {
  set_time_limit(120s)
  tab = after_heats(List.filled(2, bold))
  expect headline(tab) == ["Out in heat 2", "The rivals finished without us."]
  expect steps(tab) == ["1 Alpine Express 2:38.83", "2 Polar Post 2:40.08", "3 Snow Geese 2:41.71"]
  expect tab.count(css(".medal, .confetti")) == 0 and not tab.is_visible("Push off")
}
