import ./samples { Choices }

test "any challenge reads back from its code" (track: Track, choices: Choices) {
  challenge = Challenge { track, plan: choices.plan() }
  expect parse(challenge.code()) == challenge
}

test "a code that's cut short, breaks a rule or has no time is refused" {
  code = "gorge_-24_ingrid-19_bruno-25_kofi-34_pip-45"
  expect accept(code) is not none
  (from, to) = each(
    ("_pip-45", ""),
    ("gorge", "moon"),
    ("-24", "-51"),
    ("kofi", "pip"),
    ("bruno-25", "bruno-20"),
    ("pip-45", "pip-56"),
  )

  expect accept(code.replace(from, to)) is none
}
