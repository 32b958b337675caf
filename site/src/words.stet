// Wording that several views share.
import ./rules/amount { Amount, show }
import ./rules/gauge { Gauge }
import ./rules/reading { Verdict, numeral_below }

pub fn seconds(ms: Int) -> Text { "{show(ms / 10)} seconds" }

// Says where a needle stood, as in "46 kPa, above its limit of 42".
pub fn state_of(gauge: Gauge) -> Text {
  (instrument, reading) = (gauge.instrument, gauge.reading())
  relation = if reading > instrument.highest_allowed() {
    "above its limit of {show(instrument.highest_allowed())}"
  } else if reading < instrument.lowest_allowed() {
    "below its limit of {show(instrument.lowest_allowed())}"
  } else {
    "within {instrument.limits()}"
  }

  "{show(reading)} {instrument.unit}, {relation}"
}

// Shows how to count from a numeral to the needle.
pub fn working(gauge: Gauge) -> Text {
  (instrument, numeral) = (gauge.instrument, numeral_below(gauge))
  reading = show(gauge.reading())
  if gauge.tick == numeral { return "The needle was right on {reading}." }
  ticks = (gauge.tick - numeral).with_noun("tick", "ticks")
  "Each tick is worth {show(instrument.step)}, so {ticks} past {show(instrument.amount_at(numeral))} is {reading}."
}

pub fn verdict_on(answer: Amount?, verdict: Verdict) -> Text {
  amount = answer else return "Next time, read it before you move on."
  said = "You said {show(amount)}"
  match verdict {
    :misread(:tick_worth(worth)) => "{said}, as if each tick were worth {show(worth)}."
    :misread(:one_tick) => "{said}, which is one tick off."
    :misread(:wrong_numeral) => "{said}, which is one numeral off."
    else => "{said}."
  }
}
