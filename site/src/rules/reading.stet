// Marks an answer to "What did it read?", and looks for the slip behind a wrong one.
import ./amount { Amount }
import ./gauge { Gauge }
import ./instrument { Instrument, Tick }

pub type Slip = tick_worth(taken_for: Amount) | one_tick | wrong_numeral | unexplained
pub type Verdict = right | misread(Slip) | unread

// An answer of none means that the operator noticed the gauge but didn't read it.
pub fn judge(gauge: Gauge, answer: Amount?) -> Verdict {
  claim (result == :right) == (answer == some(gauge.reading()))
  claim (result == :unread) == (answer is none)

  given = answer else return :unread
  if given == gauge.reading() { :right } else { :misread(find_slip(gauge, given)) }
}

fn find_slip(gauge: Gauge, given: Amount) -> Slip {
  instrument = gauge.instrument
  for worth in tempting_worths(instrument) {
    for numeral in [numeral_below(gauge), nearest_numeral(gauge)] {
      if counted_from(gauge, numeral, worth) == given { return :tick_worth(worth) }
    }
  }

  distance = (given - gauge.reading()).abs()
  if distance == instrument.step { return :one_tick }
  if distance == instrument.step * instrument.scale().span { return :wrong_numeral }
  :unexplained
}

// What someone gets by counting from a numeral to the needle, if they take each tick for `worth`.
pub fn counted_from(gauge: Gauge, numeral: Tick, worth: Amount) -> Int {
  gauge.instrument.amount_at(numeral) + (gauge.tick - numeral) * worth
}

// What a hurried reader might take one of this instrument's ticks to be worth.
fn tempting_worths(instrument: Instrument) -> List<Amount> {
  step = instrument.step
  match instrument.scale() {
    :ones => [step * 2]
    :twos => [step / 2]
    :fives => [step / 5, step * 2 / 5, step * 2]
    :quarters => [step * 2 / 5, step * 4 / 5, step * 2]
  }
}

pub fn numeral_below(gauge: Gauge) -> Tick {
  gauge.tick - gauge.tick % gauge.instrument.scale().span
}

fn nearest_numeral(gauge: Gauge) -> Tick {
  (below, span) = (numeral_below(gauge), gauge.instrument.scale().span)
  if (gauge.tick - below) * 2 > span { below + span } else { below }
}
