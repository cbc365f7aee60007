import test_tabs { BrowserTab, css }
import ./helpers { finish_run, open_page }

with test_tabs

const runs_warning = "Your saved runs couldn't be read, so the logbooks start afresh."

fn saved(tab: BrowserTab, key: Str) -> Text { tab.stored(:local, key) else panic("it isn't saved") }

fn edit_save(tab: BrowserTab, key: Str, truth: Str, forgery: Str) {
  expect saved(tab, key).contains(truth)
  tab.store(:local, key, saved(tab, key).replace(truth, forgery))
  tab.reload()
}

test "a negative gap or speed, or a count that nobody could reach, starts the logbooks afresh" {
  set_time_limit(120s)
  (truth, forgery) = each(
    (`"gap":0`, `"gap":-5`),
    (`"speed":329`, `"speed":-1`),
    (`"runs_made":1`, `"runs_made":72057594037927936`),
  )

  tab = open_page()
  finish_run(tab)
  edit_save(tab, "logbooks", truth, forgery)
  expect tab.is_visible(runs_warning) and tab.is_visible("No runs here yet.")
  finish_run(tab)
  expect tab.is_visible("Run 1") and tab.is_visible("Your best: 24.01")
}

test "a negative gap in a heat starts a new Cup, and leaves the logbooks alone" {
  set_time_limit(120s)
  tab = open_page()
  finish_run(tab)
  tab.click("The Cup")
  finish_run(tab)
  edit_save(tab, "cup", `"gap":0`, `"gap":-5`)
  expect tab.is_visible("Your saved Cup couldn't be read, so it starts afresh, with no best total.")
  expect tab.is_visible("Heat 1 of 6") and not tab.is_visible(runs_warning)
  tab.click("Cowbell Meadow")
  expect tab.texts(css(".history .time")) == ["24.01"]
}
