import test_tabs { css, open_tab }
import ../helpers { finish_run, open_page, race }
import ../rules/samples { bold, with_marks }

with test_tabs

test "a friend who opens the link races the best run, until they put it aside" {
  set_time_limit(120s)
  tab = open_page()
  tab.click("Sunset Gorge")
  expect not tab.is_visible("Challenge a friend")
  race(tab, bold, track: :gorge)
  race(tab, with_marks([14, 18, 22, 26]), track: :gorge)
  tab.click("Challenge a friend")
  (_, query) = (tab.copied() else "").cut('?')
  expect query == "challenge=gorge_0_bruno-22_ingrid-26_kofi-30_pip-34"

  friend = open_tab("/?{query else ""}", browser: "friend")
  expect friend.texts(css(".briefing p")) == ["Your friend's time to beat is 26.22"]
  expect friend.texts(css(".lines li")) == ["your friend"]
  finish_run(friend)
  expect friend.texts(css(".result .summary"))
    == ["0.91 slower than your friend. Bronze is 0.38 away."]

  friend.click("Cowbell Meadow")
  expect friend.count(css(".lines li")) == 0
  friend.click("Sunset Gorge")
  friend.click("Put the challenge aside")
  friend.reload()
  expect friend.texts(css(".briefing p")) == ["Your best here is 27.13"]
}

test "a run that's chosen for comparing takes the friend's place" {
  tab = open_page(address: "/?challenge=meadow_0_bruno-22_ingrid-26_kofi-30_pip-34")
  finish_run(tab)
  finish_run(tab)
  expect tab.is_visible("against your friend")
  tab.click("Compare with run 1")
  expect tab.is_visible("against run 1")
}

test "a damaged link says so, and the page opens as usual" {
  tab = open_page(address: "/?challenge=gorge_0_bruno")
  expect tab.is_visible("That challenge link is damaged, so there's no friend to race.")
  finish_run(tab)
  expect tab.is_visible("Your best: 24.01")
}
