fn boards(athlete: Athlete, gap: Centimeters, speed: Speed, legs: Tiredness = fresh) -> Bool {
  var crew = Crew(legs: legs)
  crew.try_boarding(0, Jump(athlete, gap, speed))
  crew.places[0].is_taken()
}

test "a jump works right up to both limits, and not past either" {
  athlete = each(Athlete.bruno, Athlete.ingrid, Athlete.kofi, Athlete.pip)
  expect boards(athlete, athlete.reach, athlete.catch_speed)
  expect not boards(athlete, athlete.reach + 1, 0)
  expect not boards(athlete, 0, athlete.catch_speed + 1)
}

test "each point takes a tenth of a km/h off what that athlete can catch, and nothing off their reach" {
  legs = Tiredness { bruno: 2, ingrid: 6, kofi: 10, pip: 14 }
  (athlete, limit) =
    each((Athlete.bruno, 403), (Athlete.ingrid, 439), (Athlete.kofi, 420), (Athlete.pip, 466))
  expect boards(athlete, athlete.reach, limit, legs: legs)
  expect not boards(athlete, 0, limit + 1, legs: legs)
}

test "only those aboard count toward the weight and the balance" {
  var crew = Crew()
  crew.try_boarding(0, Jump(:bruno, 500, 0))
  crew.try_boarding(1, Jump(:kofi, 0, 0))
  expect crew.kilograms() == 315 and not crew.is_complete()

  // Kofi is a third of the weight, so he draws its center a third of the way to his seat.
  expect crew.balance() == Balance { forward: 100, right: 66 }
}

test "turning the order round turns the balance round" {
  expect planned_balance([:bruno, :ingrid, :kofi, :pip]) == Balance { forward: 77, right: -23 }
  expect planned_balance([:pip, :kofi, :ingrid, :bruno]) == Balance { forward: -77, right: 23 }
}
