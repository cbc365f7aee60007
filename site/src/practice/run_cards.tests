import test_tabs { css, role, wait }
import ../helpers { advice, finish_run, load_plan, open_page, race, splits, times, verdict }
import ../rules/samples { bold, crashing_plan, golden_plan, with_marks }

with test_tabs

test "a result gives the margin to the earlier best, and to the next medal" {
  tab = open_page()
  finish_run(tab)
  expect verdict(tab) == ["Your best: 24.01", "Bronze is 0.41 away."]
  race(tab, with_marks([18, 22, 26, 30]))
  expect verdict(tab) == ["Your best: 23.38", "0.63 faster than run 1. Silver is 0.23 away."]
  expect tab.count(css(".result .bronze")) == 1
  finish_run(tab)
  expect verdict(tab) == ["The time stands: 23.38", "Level with run 2. Silver is 0.23 away."]
  race(tab, with_marks([16, 20, 24, 28]))
  expect verdict(tab) == ["The time stands: 23.65", "0.27 slower than run 2. Bronze is 0.05 away."]
  tab.click("Back to the start")
  expect tab.texts(css(".briefing p")) == ["Your best here is 23.38"]
  expect tab.texts(css(".briefing li")) == ["23.60", "23.15", "22.95"]
}

test "a fast run with someone left behind wins nothing" {
  tab = open_page()
  load_plan(tab, with_marks([22, 26, 30, 56]))
  tab.click("Push off")
  wait(7250ms)
  expect tab.texts(css(".call")) == ["Pip misses the sled!"]
  tab.click("Skip to the finish")
  expect verdict(tab) == ["No time", "Pip was left behind."]

  // The clock alone would have been worth a medal.
  expect (tab.texts(role(:timer))[0].to_float() else 99.0) < 23.6
  expect tab.count(css(".medal")) == 0
  tab.click("Back to the start")
  expect tab.texts(css(".briefing p")) == ["No time stands here yet."]
  expect tab.count(css("[role=tab] .medal")) == 0
}

test "two who are left behind are both named, and the coach explains the first miss" {
  tab = open_page()
  race(tab, with_marks([22, 26, 50, 56]))
  expect splits(tab) == ["6.71", "6.70", "5.20", "4.52"]
  expect verdict(tab) == ["No time", "Kofi and Pip were left behind."]
  expect advice(tab)
    == "The sled was doing 46.2 km/h, and Kofi can catch 43.0. Try an earlier mark."
  expect times(tab) == ["2 of 4 aboard"]
}

test "while no time stands, a run races the latest one, and isn't given a margin over it" {
  tab = open_page()
  race(tab, with_marks([50, 52, 54, 56]))
  race(tab, with_marks([22, 26, 30, 56]))
  expect not tab.is_visible("Challenge a friend")
  race(tab, with_marks([14, 18, 22, 26]))
  expect tab.is_visible("against run 2, which had no time") and tab.is_visible("Challenge a friend")
  expect verdict(tab) == ["Your best: 24.01", "Bronze is 0.41 away."]
}

test "a crash keeps the splits that were reached" {
  tab = open_page()
  tab.click("Aurora Glacier")
  race(tab, crashing_plan(), track: :glacier)
  expect verdict(tab) == ["No time", "Overturned in Carousel."]
  expect splits(tab) == ["6.85", "10.00", "–", "–"]
  expect tab.count(css(".void")) == 1 and tab.count(css(".medal")) == 0
}

test "a medal goes on its track's tab, but not until the run is over" {
  tab = open_page()
  load_plan(tab, bold)
  tab.click("Push off")
  expect tab.count(css("[role=tab] .medal")) == 0
  tab.click("Skip to the finish")
  expect tab.count(css("[role=tab] .medal")) == 1
  expect tab.count(css("[role=tab][aria-selected=true] .silver")) == 1
}

test "a medal is won against its own track's times, and stays while another track is raced" {
  tab = open_page()
  tab.click("Sunset Gorge")
  race(tab, golden_plan(), track: :gorge)
  expect verdict(tab) == ["Your best: 26.09", "That's gold. Who needs a driver?"]
  for place in [".result", ".history", "[role=tab]"] {
    expect tab.count(css("{place} .medal.gold")) == 1
  }

  // This is run 1 as well, and 26.09 would win nothing here.
  tab.click("Cowbell Meadow")
  tab.click("Push off")
  expect tab.count(css(".medal")) == 1 and tab.count(css("[role=tab] .medal.gold")) == 1
}
