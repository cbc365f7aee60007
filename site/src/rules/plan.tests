import json

test "a mark shunts only the marks that are in its way" {
  var plan = Plan()
  plan.set_mark(1, 23)
  expect plan.marks == [14, 23, 25, 27]
  plan.set_mark(3, 26)
  expect plan.marks == [14, 22, 24, 26]
}

test "a mark leaves room for the others at both ends of the start" {
  var plan = Plan()
  plan.set_mark(0, 999)
  expect plan.marks == [50, 52, 54, 56]
  plan.set_mark(3, -5)
  expect plan.marks == [10, 12, 14, 16]
}

test "reseating is the same as taking an athlete out and putting them back" (from: Seat, to: Seat) {
  var plan = Plan()
  var expected: List<Athlete> = [:bruno, :ingrid, :kofi, :pip]
  moved = expected.remove(from)
  expected.insert(to, moved)
  plan.reseat(from, to)
  expect plan.order[..] == expected[..]
}

test "a saved plan that breaks the rules isn't read" {
  saved = json.encode(Plan())
  expect json.try_decode<Plan>(saved) == Plan()
  expect json.try_decode<Plan>(saved.replace("kofi", "pip")) is none
  expect json.try_decode<Plan>(saved.replace("18", "15")) is none
}
