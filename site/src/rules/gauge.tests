import ./samples { dial, gauge_at }

fn refused_ticks(instrument: Instrument) -> List<Int> {
  List.filled_by(33, i => i - 1).filter(tick => Gauge.at(instrument, tick) is none)
}

test "a needle can't be within a tick of a limit, or off the scale" {
  // The limits of head loss are at ticks 7 and 21, and its last tick is 30.
  expect refused_ticks(dial(:head_loss)) == [-1, 6, 7, 8, 20, 21, 22, 31]
}

test "a limit between ticks keeps the needle off two ticks on each side" {
  expect refused_ticks(Instrument { ..dial(:head_loss), low: 1500 })
    == [-1, 6, 7, 8, 9, 20, 21, 22, 31]
}

test "with a lone limit, the needle can go to the far end of the scale" {
  expect refused_ticks(Instrument { ..dial(:head_loss), low: none }) == [-1, 20, 21, 22, 31]
  expect refused_ticks(Instrument { ..dial(:head_loss), high: none }) == [-1, 6, 7, 8, 31]
}

test "a gauge is out below its low limit and above its high one" {
  (tick, reading, is_out) =
    each((5, 500, true), (13, 660, false), (20, 800, false), (24, 880, true))
  gauge = gauge_at(:ph, tick)
  expect (gauge.reading(), gauge.is_out()) == (reading, is_out)
}
