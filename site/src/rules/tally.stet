// How often something went wrong, out of the times that it could have.
pub data Tally { lapses: Size, successes: Size }

pub fn Tally.chances(self) -> Int { @lapses + @successes }

// The share that went wrong, to the nearest percent. It's none until there's been a chance.
pub fn Tally.lapse_percent(self) -> Int? {
  claim (result is none) == (@lapses == 0 and @successes == 0)
  claim if result is some(percent) {
    (percent * (@lapses + @successes) - 100 * @lapses).abs() * 2 <= @lapses + @successes
  }

  if @chances() == 0 { return none }
  (@lapses * 200 + @chances()) / (@chances() * 2)
}

// How much practice this calls for. It's the rate of lapses as a percentage, counting two imagined
// chances with half a lapse between them, so that one slip doesn't look like a habit. The 5 keeps
// the strongest spots in play.
pub fn Tally.concern(self) -> Size {
  claim 5 <= result <= 105

  5 + (@lapses * 100 + 50) / (@chances() + 2)
}

// The dealer gives each place its concern in tickets, so these say which way the trouble leans.
pub proof fn neglect_is_never_rewarded(worse: Tally, better: Tally) {
  require worse.lapses >= better.lapses and worse.successes <= better.successes
  claim worse.concern() >= better.concern()
}

// `clean` has never gone wrong, and may never have been tried.
pub proof fn neglect_gets_more_practice(neglected: Tally, clean: Tally) {
  require neglected.lapses > 0 and clean.lapses == 0
  claim if neglected.lapses * 4 >= neglected.chances() and clean.successes > 0 {
    neglected.concern() > clean.concern()
  }

  claim if neglected.lapses >= neglected.successes { neglected.concern() > clean.concern() }
  claim if neglected.lapses >= 2 and neglected.successes == 0 {
    neglected.concern() > 2 * clean.concern()
  }
}

expect Tally { lapses: 0, successes: 0 }.lapse_percent() is none
expect Tally { lapses: 2, successes: 1 }.lapse_percent() == 67
expect Tally { lapses: 0, successes: 0 }.concern() == 30

test "a lapse never lowers the concern, and a success never raises it" (lapses: u8, successes: u8) {
  tally = Tally { lapses, successes }
  expect Tally { ..tally, lapses: tally.lapses + 1 }.concern() >= tally.concern()
  expect Tally { ..tally, successes: tally.successes + 1 }.concern() <= tally.concern()
}
