import test_tabs { css, role, wait }
import ../helpers { load_plan, open_page, race, splits }
import ../rules/samples { bold, with_marks }

with test_tabs

test "splits appear as the gates are passed, and add up to the clock" {
  tab = open_page()
  tab.click("Push off")
  wait(6500ms)
  expect splits(tab) == ["–", "–", "–", "–"]
  wait(2s)
  expect splits(tab) == ["7.18", "–", "–", "–"]
  tab.click("Skip to the finish")
  expect splits(tab) == ["7.18", "7.12", "5.25", "4.46"]

  // The clock stays stopped while the sled runs out.
  wait(2s)
  expect tab.texts(role(:timer)) == ["24.01"] and tab.count(css(".void")) == 0
  expect tab.is_visible("Top speed")
    and 90.5 <= (tab.texts(css("#speed"))[0].to_float() else 0.0) < 91.6
}

test "splits are compared with the best earlier run, and not with the latest" {
  tab = open_page()
  race(tab, bold)
  expect splits(tab) == ["6.75", "6.72", "5.11", "4.38"] and tab.count(css(".margin")) == 0
  race(tab, with_marks([10, 12, 14, 16]))
  race(tab, with_marks([14, 18, 22, 26]))
  expect tab.is_visible("against run 1")
  expect tab.texts(css(".margin.behind")) == ["+0.43", "+0.40", "+0.14", "+0.08"]
}

test "the crew lights show who's aboard, and a miss strikes out the time" {
  tab = open_page()
  load_plan(tab, with_marks([22, 26, 30, 56]))
  tab.click("Push off")
  wait(5500ms)
  expect tab.texts(css(".aboard")) == ["B", "I", "K"] and tab.texts(css(".pushing")) == ["P"]
  expect 43.0 < (tab.texts(css("#speed"))[0].to_float() else 0.0) < 46.2
  tab.click("Skip to the finish")
  expect tab.texts(css(".missed")) == ["P"] and tab.count(css(".void")) == 1
}

test "changing the plan doesn't touch a run that's under way, and clears one that's over" {
  tab = open_page()
  tab.click("Push off")
  tab.type("How far Bruno runs", "40")
  tab.click("Skip to the finish")
  expect tab.texts(role(:timer)) == ["24.01"]
  tab.type("How far Bruno runs", "20")
  expect tab.count(role(:timer)) == 0
}
