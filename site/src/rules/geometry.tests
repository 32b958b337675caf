import ./samples { dial }

expect [400, 700, 1000].map(it => offset(dial(:ph), it).along(:round)) == [0.0, 13_500.0, 27_000.0]
expect offset(dial(:tank_level), 2500).along(:upright) == 3900.0

test "an offset that isn't a whole number of units is kept" {
  expect offset(Instrument { ..dial(:tank_level), last: 16 }, 500).along(:round) == 1687.5
}
