// What the page does when a save is damaged, or can't be made.
import json
import test_tabs { css, role }
import ./helpers { edit_save, finish_run, open_cup, open_page, race, saved, times, verdict }
import ./rules/entry { Entry }
import ./rules/samples { bold, on_meadow }

with test_tabs

const runs_warning = "Your saved runs couldn't be read, so the logbooks start afresh."
const unkept_warning = "This run won't be kept, since the logbook can't count any higher."

test "the page still runs if its storage is damaged or full" {
  tab = open_page()
  for key in ["logbooks", "plans", "track"] { tab.store(:local, key, "[[nonsense") }
  tab.reload()
  tab.set_storage_full(true)
  tab.type("How far Pip runs", "45")
  finish_run(tab)
  expect tab.texts(role(:timer)) == ["23.84"] and times(tab) == ["23.84"]
}

test "a saved run that breaks a rule isn't shown, and the page starts afresh" {
  set_time_limit(120s)
  (truth, forgery) = each((`"athlete":"ingrid"`, `"athlete":"kofi"`), ("24.01", "22.01"))
  tab = open_page()
  finish_run(tab)
  edit_save(tab, "logbooks", truth, forgery)
  expect tab.is_visible("No runs here yet.")
  finish_run(tab)
  expect tab.is_visible("Run 1") and times(tab) == ["24.01"]
}

test "the player is told when one damaged run empties the logbooks" {
  set_time_limit(120s)
  tab = open_page()
  finish_run(tab)
  tab.reload()
  expect not tab.is_visible(runs_warning)

  edit_save(tab, "logbooks", "24.01", "24.02")
  expect tab.is_visible(runs_warning)
}

test "saved work that can't be read is never set aside in silence, and a copy of it is kept" {
  set_time_limit(120s)
  (key, work) = each(("logbooks", "runs"), ("plans", "plans"))
  is_reloaded = each(false, true)
  tab = open_page()
  tab.type("Opening angle", "5")
  finish_run(tab)
  expect tab.count(css(".toast")) == 0

  // A later version of the page could save this, in another tab.
  unknown = saved(tab, key).replace("meadow", "volcano")
  tab.store(:local, key, unknown)
  if is_reloaded { tab.reload() }
  expect tab.count(css(".toast")) == 1
  expect tab.has_text(css(".toast"), "Your saved {work} couldn't be read")

  tab.type("Opening angle", "6")
  finish_run(tab)
  expect tab.stored(:local, "{key}.unread") == unknown
}

test "the player is told if the saved Cup can't be read" {
  set_time_limit(120s)
  tab = open_cup()
  race(tab, bold)
  edit_save(tab, "cup", "22.96", "22.06")
  expect tab.has_text(css(".toast"), "Your saved Cup couldn't be read")
  expect tab.is_visible("Heat 1 of 6")
}

test "a heat that can't be saved doesn't set off" {
  set_time_limit(120s)
  tab = open_cup()
  race(tab, bold)
  tab.click("On to heat 2")
  tab.set_storage_full(true)
  tab.click("Push off")
  expect tab.is_visible("Heat 2 hasn't set off, since this browser couldn't save it.")
  expect tab.is_visible("Heat 2 of 6") and times(tab) == ["22.96"]

  tab.set_storage_full(false)
  tab.press_in("Push off", "enter")
  tab.reload()
  expect times(tab) == ["3 of 4 aboard", "22.96"]
}

test "a negative gap or speed, or a count that nobody could reach, starts the logbooks afresh" {
  set_time_limit(120s)
  (truth, forgery) = each(
    (`"gap":0`, `"gap":-5`),
    (`"speed":329`, `"speed":-1`),
    (`"runs_made":1`, `"runs_made":1000000001`),
    (`"runs_made":1`, `"runs_made":72057594037927936`),
  )

  tab = open_page()
  finish_run(tab)
  edit_save(tab, "logbooks", truth, forgery)
  expect tab.is_visible(runs_warning) and tab.is_visible("No runs here yet.")
  finish_run(tab)
  expect tab.is_visible("Run 1") and tab.is_visible("Your best: 24.01")
}

test "a negative gap in a heat starts a new Cup, and leaves the logbooks alone" {
  set_time_limit(120s)
  tab = open_page()
  finish_run(tab)
  tab.click("The Cup")
  finish_run(tab)
  edit_save(tab, "cup", `"gap":0`, `"gap":-5`)
  expect tab.is_visible("Your saved Cup couldn't be read, so it starts afresh, with no best total.")
  expect tab.is_visible("Heat 1 of 6") and not tab.is_visible(runs_warning)
  tab.click("Cowbell Meadow")
  expect times(tab) == ["24.01"]
}

test "a logbook counts up to its limit and still opens, and a run beyond that isn't kept" {
  set_time_limit(120s)
  tab = open_page()
  finish_run(tab)
  edit_save(tab, "logbooks", `"runs_made":1`, `"runs_made":999999999`)
  finish_run(tab)
  expect tab.is_visible("Run 1000000000") and tab.count(css(".toast")) == 0
  finish_run(tab)
  expect tab.is_visible("The time stands: 24.01")
  expect tab.is_visible(unkept_warning)
  tab.reload()
  expect tab.count(css(".history .time")) == 2 and tab.count(css(".toast")) == 0
}

test "a run that isn't kept sets no record and wins no medal, and other tracks' runs are kept" {
  set_time_limit(120s)
  tab = open_page()
  finish_run(tab)
  edit_save(tab, "logbooks", `"runs_made":1`, `"runs_made":1000000000`)
  race(tab, bold)
  expect tab.is_visible("Run 1000000001") and verdict(tab)[0] == "The time stands: 22.96"
  expect tab.is_visible(unkept_warning)
  expect tab.texts(css(".records div:not(.dream) small")) == ["run 1", "run 1", "run 1", "run 1"]
  expect tab.count(css("[role=tab] .medal")) == 0

  tab.click("Sunset Gorge")
  finish_run(tab)
  tab.reload()
  expect times(tab) == ["27.13"]
}

test "a saved gap is believed up to 999.99 m, and no further" {
  set_time_limit(120s)
  tab = open_page()
  ride = on_meadow([22, 26, 30, 56])
  race(tab, ride.plan)
  gap = ride.crew.places[3].jump()?.gap else panic("Pip jumps")
  edit_save(tab, "logbooks", `"pip","gap":` + "{gap}", `"pip","gap":99999`)
  expect tab.count(css(".toast")) == 0 and tab.is_visible("Gap 999.99 of 0.60 m")
  edit_save(tab, "logbooks", `"gap":99999`, `"gap":100000`)
  expect tab.is_visible(runs_warning) and tab.is_visible("No runs here yet.")
}

// These marks tire nobody, so the entry will do for a run or for a heat.
fn entry(number: Int) -> Text { json.encode(Entry.of(number, on_meadow([14, 16, 18, 20]))) }

// An entry whose splits still add up, though the first is the given number of whole seconds.
fn entry_with_start(number: Int, seconds: Int) -> Text {
  sheet = `"splits":[N,0.01,0.01,0.01],"total":N.03}}`.replace("N", "{seconds}")
  entry(number).cut_text(`"splits"`).0 + sheet
}

// An entry in which Pip misses. Either default is past a limit, so the other figure is free.
fn entry_with_miss(gap: Int = 999, speed: Int = 999) -> Text {
  boarding = `"taken":{"athlete":"pip","gap":0,"speed":349}`
  miss = `"missed":{"athlete":"pip","gap":G,"speed":S}`
  expect entry(1).contains(boarding)
  entry(1).replace(boarding, miss.replace("G", "{gap}").replace("S", "{speed}"))
}

// Run 1 holds all four records, each with this many whole seconds.
fn records_with(split: Int) -> Text {
  record = `{"number":1,"split":N}`.replace("N", "{split}")
  `{"sections":[RECORDS]}`.replace("RECORDS", List.filled(4, record).join(","))
}

data Save { key: Text, text: Text }

fn logbook_save(only_entry: Str, runs_made: Int = 2, dropped: Str = "null") -> Save {
  text = `[["meadow",{"entries":[ENTRY],"runs_made":COUNT,"dropped":DROPPED}]]`
    .replace("ENTRY", only_entry)
    .replace("COUNT", "{runs_made}")
    .replace("DROPPED", dropped)
  Save { key: "logbooks", text }
}

fn cup_save(heats: [Text], earlier_best: Str = "null") -> Save {
  text = `{"ours":{"heats":[HEATS]},"earlier_best":BEST}`
    .replace("HEATS", heats.join(","))
    .replace("BEST", earlier_best)
  Save { key: "cup", text }
}

// Each save has the figure in one of the places where no other figure fixes it.
fn saves_with(figure: Int) -> List<Save> {
  [
    logbook_save(entry_with_miss(gap: figure)),  // A jump's gap.
    logbook_save(entry_with_miss(speed: figure)),  // A jump's speed.
    logbook_save(entry(1), runs_made: figure),  // The count of runs.
    logbook_save(entry(figure)),  // A run's number.
    logbook_save(entry(2), dropped: records_with(figure)),  // The records of a dropped run.
    logbook_save(entry_with_start(1, figure)),  // A run's split and time.
    cup_save([entry_with_start(1, figure), entry_with_start(2, figure)]),  // Two heats to add up.
    cup_save([entry(1)], earlier_best: "{figure}"),  // The best total.
  ]
}

// A page test fails at any panic, whether it's in a handler or a view.
test "whatever figure is saved, the page opens, pushes off, and reads what it then saves" {
  set_time_limit(180s)
  figure = each(1, -5, 1_000_000_000, Int(2).pow(56), Int.max_value(), Int.min_value())
  tab = open_page()
  for save in saves_with(figure) {
    tab.store(:local, save.key, save.text)
    tab.reload()
    tab.click(
      css("[role=tab]", showing: if save.key == "cup" { "The Cup" } else { "Cowbell Meadow" })
    )
    if figure == 1 { expect tab.count(css(".toast")) == 0 }
    expect not tab.has_text(css(".gauge"), "-")
    finish_run(tab)
    expect tab.is_visible(css(".result"))
    tab.reload()
    expect tab.count(css(".toast")) == 0
  }
}
