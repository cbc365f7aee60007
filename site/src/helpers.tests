// Steps for the page tests to share.
import json
import test_tabs { BrowserTab, css, open_blank_tab, open_tab }
import ./rules/campaign { track_of }
import ./rules/plan { Plan }
import ./rules/tracks { Track }

// Few frames are drawn, so that waiting through a run is quick.
pub fn open_page(address: Str = "/") -> BrowserTab {
  tab = open_tab(address)
  tab.resize(1280, 800)
  tab.set_frame_rate(4)
  tab
}

pub fn open_phone() -> BrowserTab {
  tab = open_blank_tab()
  tab.add_touch_screen()
  tab.resize(390, 844)
  tab.visit("/")
  tab.set_frame_rate(4)
  tab
}

pub fn marks(tab: BrowserTab) -> List<Text> { tab.texts(css(".pusher .figure")) }

// Gives the page a plan, as if it had been made in another tab.
pub fn load_plan(tab: BrowserTab, plan: Plan, track: Track = :meadow) {
  tab.store(:local, "plans", json.encode(Map.of([track], key => (key, plan))))
}

pub fn finish_run(tab: BrowserTab) {
  tab.click("Push off")
  tab.click("Skip to the finish")
}

pub fn race(tab: BrowserTab, plan: Plan, track: Track = :meadow) {
  load_plan(tab, plan, track: track)
  finish_run(tab)
}

pub fn open_cup() -> BrowserTab {
  tab = open_page()
  tab.click("The Cup")
  tab
}

// Races the Cup's heats in turn, and leaves the last one's result on show.
pub fn race_heats(tab: BrowserTab, plans: [Plan], first: Int = 1) {
  for at, plan in plans {
    if at > 0 { tab.click("On to heat {first + at}") }
    race(tab, plan, track: track_of(first + at))
  }
}
