import ./samples { gauge_at }

test "a head loss of 46 is marked by how the answer was reached" {
  gauge = gauge_at(:head_loss, 23)
  expect judge(gauge, 4600) == :right
  expect judge(gauge, none) == :unread

  // These are three ticks up from 40 and two down from 50, with each taken for 1.
  expect judge(gauge, 4300) == :misread(:tick_worth(100))
  expect judge(gauge, 4800) == :misread(:tick_worth(100))
  expect judge(gauge, 4400) == :misread(:one_tick)
  expect judge(gauge, 5600) == :misread(:wrong_numeral)
  expect judge(gauge, 4601) == :misread(:unexplained)
}

test "each kind of scale has its own ways to be miscounted" {
  expect judge(gauge_at(:chlorine, 22), 240) == :misread(:tick_worth(20))
  expect judge(gauge_at(:ph, 26), 910) == :misread(:tick_worth(10))
  expect judge(gauge_at(:tank_level, 17), 8200) == :misread(:tick_worth(200))
  expect judge(gauge_at(:flow, 21), 52_000) == :misread(:tick_worth(2000))
}

test "a needle on a numeral has no ticks to miscount" {
  expect judge(gauge_at(:head_loss, 25), 5100) == :misread(:unexplained)
}
