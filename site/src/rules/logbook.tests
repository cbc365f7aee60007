import json
import ./course { Course }
import ./samples { crashing_plan, glacier_plans, on_meadow, with_marks }
import ./tracks { Track }
import ./plan { Plan }

test "a faster run that's an athlete short isn't the best, and a tie goes to the earlier run" {
  var book = Logbook()
  (whole, short) = (on_meadow([14, 18, 22, 26]), on_meadow([22, 26, 30, 56]))
  for run in [whole, short, whole] { _ = book.record(run) }
  expect book.entries[1].sheet.total < book.entries[0].sheet.total
  expect best_of(book.entries)?.number == 1
}

test "a full book keeps its best run and its newest ones" {
  var book = Logbook()
  (slow, fast) = (on_meadow([14, 18, 22, 26]), on_meadow([20, 24, 28, 32]))
  for number in 1..=50 {
    _ = book.record(if number == 2 { copy fast } else { copy slow })
  }

  expect book.entries.map(entry => entry.number) == [2] + List.filled_by(39, index => index + 12)
}

test "a full book keeps the old best while a new one races it, and drops it at the next run" {
  var book = Logbook()
  (slow, fast) = (on_meadow([14, 18, 22, 26]), on_meadow([20, 24, 28, 32]))
  for _ in 0..40 { _ = book.record(slow) }
  _ = book.record(fast)
  expect book.entries[..2].map(entry => entry.number) == [1, 3]
  _ = book.record(slow)
  expect book.entries[..2].map(entry => entry.number) == [3, 4]
}

test "a full book spares both its best run and the chosen one" {
  (best, chosen, oldest_kept) = each(
    (1, 2, [1, 2, 4]),
    (2, 1, [1, 2, 4]),
    (1, 1, [1, 3, 4]),
    (9, 1, [1, 3, 4]),
    (9, 2, [2, 3, 4]),
  )

  var book = Logbook()
  (slow, fast) = (on_meadow([14, 18, 22, 26]), on_meadow([20, 24, 28, 32]))
  for number in 1..=40 {
    _ = book.record(if number == best { copy fast } else { copy slow })
  }

  _ = book.record(slow, chosen: chosen)
  expect book.entries[..3].map(entry => entry.number) == oldest_kept
}

// A book is filled with one kind of run and then given a mixture, so that it overflows with its
// best at the front, further back or nowhere.
type Kind = slow | fast | short
type Kinds = List<Kind> where it.size <= 90

fn best_number(made: [Kind]) -> Int? { (try (made.find(:fast) else made.find(:slow))) + 1 }

test "a book agrees with a plain list of runs" (filler: Kind, kinds: Kinds) {
  set_time_limit(120s)
  runs = [on_meadow([14, 18, 22, 26]), on_meadow([20, 24, 28, 32]), on_meadow([22, 26, 30, 56])]
  var book = Logbook(), made = List<Kind>()
  for kind in List.filled(38, filler) + kinds {
    to_beat = best_number(made)
    made.push(kind)
    expect book.record(runs[Int(kind)]) == made.size
    expect best_of(book.entries)?.number == best_number(made)

    var kept = List.filled_by(min(made.size, 40), index => made.size - index).reversed()
    if to_beat is some(number) and number < kept[0] { kept[0] = number }
    expect book.entries.map(entry => entry.number) == kept
  }
}

// The first of the lowest splits in a section, among all the runs that were ever made.
fn plain_record(made: [Run], section: Section) -> Record? {
  splits =
    made.map(run => if run.time() is none { none } else { run.sheet.splits.get(Int(section)) })
  lowest = try splits.filter_map(split => split).min()
  Record { split: lowest, number: (try splits.find(lowest)) + 1 }
}

// Two of these have no time, and the last two tie in some sections.
const glacier_runs: List<Run> = (
  [with_marks([22, 26, 30, 56]), crashing_plan(), Plan()]
    + glacier_plans()
    + [samples.plan_of(5, samples.usual_order, [22, 26, 30, 34])]
).map(plan => Run(Course(:glacier), plan))

type Pick = Int where 0 <= it < 7
type Picks = List<Pick> where it.size <= 12

test "a book's records agree with a plain list of every run, as it fills and overflows" (
  early: Picks,
  filler: Pick,
  late: Picks,
  chosen: Pick?,
) {
  set_time_limit(120s)
  var book = Logbook(), made = List<Run>()
  for pick in early + List.filled(40, filler) + late {
    made.push(glacier_runs[pick])
    _ = book.record(glacier_runs[pick], chosen: chosen)
    found = book.records()
    for section in Section.all { expect found?.at(section) == plain_record(made, section) }
  }

  expect json.try_decode<Logbook>(json.encode(book)) == book
}

test "the records can leave out a run that has just overflowed the book" {
  var book = Logbook()
  (slow, fast) = (on_meadow([14, 18, 22, 26]), on_meadow([20, 24, 28, 32]))
  _ = book.record(slow)
  for _ in 0..40 { _ = book.record(on_meadow([22, 26, 30, 56])) }
  before = book.records()
  newest = book.record(fast)
  expect book.records(except: newest) == before and before?.held_by(1).size == 4
  expect book.records()?.held_by(newest).size == 4
}

test "a saved book isn't read if a record takes no time, or is from a run that wasn't made" {
  var book = Logbook()
  (slow, fast) = (on_meadow([14, 18, 22, 26]), on_meadow([20, 24, 28, 32]))
  _ = book.record(slow)
  for _ in 0..40 { _ = book.record(fast) }
  (saved, truth) = (json.encode(book), `"split":7.18,"number":1`)
  expect json.try_decode<Logbook>(saved) == book
  forgery = each(`"split":0.00,"number":1`, `"split":7.18,"number":42`)
  expect json.try_decode<Logbook>(saved.replace(truth, forgery)) is none
}

test "a saved book isn't read if its splits don't add up, or someone boarded who couldn't have" {
  var book = Logbook()
  _ = book.record(on_meadow([14, 18, 22, 26]))
  saved = json.encode(book)
  expect json.try_decode<Logbook>(saved) == book
  expect json.try_decode<Logbook>(saved.replace("24.01", "22.01")) is none
  expect json.try_decode<Logbook>(saved.replace(`"gap":0`, `"gap":200`)) is none
}

test "a saved book isn't read if anyone in it was tired" {
  var book = Logbook()
  _ = book.record(on_meadow([14, 18, 22, 26]))
  expect json.try_decode<Logbook>(json.encode(book).replace(`"pip":0`, `"pip":1`)) is none
}

test "a saved book isn't read if someone sits in a seat that the plan gave to another" {
  var book = Logbook()
  _ = book.record(on_meadow([14, 18, 22, 26]))

  // Kofi could have made Ingrid's jump, but then he's aboard twice and she isn't aboard at all.
  saved = json.encode(book).replace(`"athlete":"ingrid"`, `"athlete":"kofi"`)
  expect json.try_decode<Logbook>(saved) is none
}

// The first version of the page saved these, with a gold run for each track, misses, a scrape and a
// crash. If the physics or a track has changed on purpose, give the logbooks a new storage key in
// practice/logbooks.stet before you make this file again. Otherwise a player's old times won't
// match their ghosts.
const first_books: [u8] = embed "golden/logbooks.json"

test "books that players have saved are still read, and each run in them goes as it did" {
  books = json.decode<Map<Track, Logbook>>(first_books)
  expect Track.all.map(track => books.get(track)?.entries.size else 0) == [2, 2, 3]
  for track, book in books {
    for entry in book.entries {
      again = Run(Course(track), entry.plan)
      expect again.crew == entry.crew and again.sheet == entry.sheet
    }
  }
}
