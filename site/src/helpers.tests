// Steps and questions for the page tests to share.
import json
import test_tabs { BrowserTab, css, open_blank_tab, open_tab }
import ./rules/campaign { track_of }
import ./rules/course { Course }
import ./rules/logbook { Logbook }
import ./rules/plan { Plan }
import ./rules/run { Run }
import ./rules/tracks { Track }

// Few frames are drawn, so that waiting through a run is quick.
pub fn open_page(address: Str = "/") -> BrowserTab {
  tab = open_tab(address)
  tab.resize(1280, 800)
  tab.set_frame_rate(4)
  tab
}

pub fn open_phone() -> BrowserTab {
  tab = open_blank_tab()
  tab.add_touch_screen()
  tab.resize(390, 844)
  tab.visit("/")
  tab.set_frame_rate(4)
  tab
}

pub fn marks(tab: BrowserTab) -> List<Text> { tab.texts(css(".pusher .figure")) }
pub fn order(tab: BrowserTab) -> List<Text> { tab.texts(css(".pusher h3")) }
pub fn points(tab: BrowserTab) -> List<Text> { tab.texts(css(".legs strong")) }
pub fn splits(tab: BrowserTab) -> List<Text> { tab.texts(css(".split")) }
pub fn times(tab: BrowserTab) -> List<Text> { tab.texts(css(".history .time")) }
pub fn verdict(tab: BrowserTab) -> List<Text> { tab.texts(css(".result h2, .result .summary")) }
pub fn advice(tab: BrowserTab) -> Text { tab.texts(css(".result .advice")).join(" ") }

pub fn saved(tab: BrowserTab, key: Str) -> Text {
  tab.stored(:local, key) else panic("it isn't saved")
}

// Changes some of a save's text, as a player could by hand, and reloads.
pub fn edit_save(tab: BrowserTab, key: Str, truth: Str, forgery: Str) {
  expect saved(tab, key).contains(truth)
  tab.store(:local, key, saved(tab, key).replace(truth, forgery))
  tab.reload()
}

// Gives the page a plan, as if it had been made in another tab.
pub fn load_plan(tab: BrowserTab, plan: Plan, track: Track = :meadow) {
  tab.store(:local, "plans", json.encode(Map.of([track], key => (key, plan))))
}

// Gives the page a logbook with a run of each plan, in the same way.
pub fn load_runs(tab: BrowserTab, plans: [Plan], track: Track = :meadow) {
  course = Course(track)
  var book = Logbook()
  for plan in plans { _ = book.record(Run(course, plan)) }
  tab.store(:local, "logbooks", json.encode(Map.of([track], key => (key, copy book))))
}

pub fn finish_run(tab: BrowserTab) {
  tab.click("Push off")
  tab.click("Skip to the finish")
}

pub fn race(tab: BrowserTab, plan: Plan, track: Track = :meadow) {
  load_plan(tab, plan, track: track)
  finish_run(tab)
}

pub fn open_cup() -> BrowserTab {
  tab = open_page()
  tab.click("The Cup")
  tab
}

// Races the Cup's heats in turn, and leaves the last one's result on show.
pub fn race_heats(tab: BrowserTab, plans: [Plan], first: Int = 1) {
  for at, plan in plans {
    if at > 0 { tab.click("On to heat {first + at}") }
    race(tab, plan, track: track_of(first + at))
  }
}
