import ./rules/samples { on_meadow }

test "each moment sounds once, in its turn" {
  ride = on_meadow([22, 26, 30, 56])
  heard = List.filled_by(300, tenth => cues_between(ride, F64(tenth) / 10.0, F64(tenth + 1) / 10.0))
  expect heard.flat_map(cues => cues)
    == [:boarding, :boarding, :boarding, :miss, :gate, :gate, :gate, :finish]
}
