import json
import test_tabs { BrowserTab, css }
import ./helpers { edit_save, finish_run, open_page, times }
import ./rules/course { Course }
import ./rules/logbook { Entry }
import ./rules/run { Run }
import ./rules/samples { on_meadow, with_marks }

with test_tabs

const runs_warning = "Your saved runs couldn't be read, so the logbooks start afresh."

test "a negative gap or speed, or a count that nobody could reach, starts the logbooks afresh" {
  set_time_limit(120s)
  (truth, forgery) = each(
    (`"gap":0`, `"gap":-5`),
    (`"speed":329`, `"speed":-1`),
    (`"runs_made":1`, `"runs_made":1000000001`),
    (`"runs_made":1`, `"runs_made":72057594037927936`),
  )

  tab = open_page()
  finish_run(tab)
  edit_save(tab, "logbooks", truth, forgery)
  expect tab.is_visible(runs_warning) and tab.is_visible("No runs here yet.")
  finish_run(tab)
  expect tab.is_visible("Run 1") and tab.is_visible("Your best: 24.01")
}

test "a negative gap in a heat starts a new Cup, and leaves the logbooks alone" {
  set_time_limit(120s)
  tab = open_page()
  finish_run(tab)
  tab.click("The Cup")
  finish_run(tab)
  edit_save(tab, "cup", `"gap":0`, `"gap":-5`)
  expect tab.is_visible("Your saved Cup couldn't be read, so it starts afresh, with no best total.")
  expect tab.is_visible("Heat 1 of 6") and not tab.is_visible(runs_warning)
  tab.click("Cowbell Meadow")
  expect times(tab) == ["24.01"]
}

test "a logbook counts up to its limit and still opens, and a run beyond that isn't kept" {
  set_time_limit(120s)
  tab = open_page()
  finish_run(tab)
  edit_save(tab, "logbooks", `"runs_made":1`, `"runs_made":999999999`)
  finish_run(tab)
  expect tab.is_visible("Run 1000000000") and tab.count(css(".toast")) == 0
  finish_run(tab)
  expect tab.is_visible("The time stands: 24.01")
  expect tab.is_visible("This run won't be kept, since the logbook can't count any higher.")
  tab.reload()
  expect tab.count(css(".history .time")) == 2 and tab.count(css(".toast")) == 0
}

// These marks tire nobody, so the entry will do for a run or for a heat.
fn entry(number: Int) -> Text { json.encode(Entry.of(number, on_meadow([14, 16, 18, 20]))) }

// An entry whose splits still add up, though the first is the given number of whole seconds.
fn with_start(number: Int, seconds: Int) -> Text {
  sheet = `"splits":[N,0.01,0.01,0.01],"total":N.03}}`.replace("N", "{seconds}")
  entry(number).cut_text(`"splits"`).0 + sheet
}

fn book(entries: Str, rest: Str = `"runs_made":2`) -> (Text, Text) {
  ("logbooks", `[["meadow",{"entries":[` + entries + "]," + rest + `}]]`)
}

fn cup(heats: Str, best: Str = "null") -> (Text, Text) {
  ("cup", `{"ours":{"heats":[` + heats + `]},"earlier_best":` + best + `}`)
}

// Saves that have a figure in each place where no other figure fixes it.
fn saves_with(figure: Int) -> List<(Text, Text)> {
  sound = entry(1)
  (before, some(rest)) = sound.cut_text(`"taken":{"athlete":"pip"`) else panic("Pip boards")
  miss = before + `"missed":{"athlete":"pip",JUMP}` + (rest.cut('}').1 else "")
  records = List.filled(4, `{"number":1,"split":N}`.replace("N", "{figure}")).join(",")
  [
    book(miss.replace("JUMP", `"speed":999,"gap":` + "{figure}")),
    book(miss.replace("JUMP", `"gap":999,"speed":` + "{figure}")),
    book(entry(1), rest: `"runs_made":` + "{figure}"),
    book(entry(figure)),
    book(entry(2), rest: `"runs_made":2,"dropped":{"sections":[` + records + `]}`),
    book(with_start(1, figure)),
    cup(with_start(1, figure) + "," + with_start(2, figure)),
    cup(entry(1), best: "{figure}"),
  ]
}

// A page test fails at any panic, whether it's in a handler or a view.
test "whatever figure is saved, the page opens, pushes off, and reads what it then saves" {
  set_time_limit(180s)
  figure = each(1, -5, 1_000_000_000, Int(2).pow(56), Int.max_value(), Int.min_value())
  tab = open_page()
  for (key, text) in saves_with(figure) {
    tab.store(:local, key, text)
    tab.reload()
    tab.click(css("[role=tab]", showing: if key == "cup" { "The Cup" } else { "Cowbell Meadow" }))
    if figure == 1 { expect tab.count(css(".toast")) == 0 }
    expect not tab.has_text(css(".gauge"), "-")
    finish_run(tab)
    expect tab.is_visible(css(".result"))
    tab.reload()
    expect tab.count(css(".toast")) == 0
  }
}
