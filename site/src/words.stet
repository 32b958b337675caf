// Wording that several views share.
import ./rules/amount { Amount, show }
import ./rules/gauge { Gauge }
import ./rules/instrument { Instrument }
import ./rules/ladder { Conditions, Guide, Level, top_level }
import ./rules/marking { Marks }
import ./rules/place { Place }
import ./rules/reading { Verdict, counted_from, numeral_below }

pub fn seconds(ms: Int) -> Text { "{show(ms / 10)} seconds" }

pub table guide_hint(guide: Guide) -> Str {
  :band  => "A needle in the green band is in range."
  :marks => "From level 6 there's no band, just a blue mark at each limit."
  :bare  => "Go by the limits printed under each gauge."
}

// Says where a needle stood, as in "46 kPa, above its limit of 42".
pub fn state_of(gauge: Gauge) -> Text {
  (instrument, reading) = (gauge.instrument, gauge.reading())
  relation = if reading > instrument.highest_allowed() {
    "above its limit of {show(instrument.highest_allowed())}"
  } else if reading < instrument.lowest_allowed() {
    "below its limit of {show(instrument.lowest_allowed())}"
  } else if instrument.high is none {
    "within its limit of {show(instrument.lowest_allowed())}"
  } else if instrument.low is none {
    "within its limit of {show(instrument.highest_allowed())}"
  } else {
    "within {instrument.limits()}"
  }

  "{with_unit(reading, instrument)}, {relation}"
}

// A place's name, to begin a line with.
pub fn title_of(place: Place) -> Text { place.label[..1].upper_ascii() + place.label[1..] }

pub fn with_unit(amount: Amount, instrument: Instrument) -> Text {
  if instrument.unit.is_empty() { show(amount) } else { "{show(amount)} {instrument.unit}" }
}

// Shows how to count from a numeral to the needle.
pub fn working(gauge: Gauge) -> Text {
  (instrument, numeral) = (gauge.instrument, numeral_below(gauge))
  reading = show(gauge.reading())
  if gauge.tick == numeral { return "The needle was right on {reading}." }
  ticks = (gauge.tick - numeral).with_noun("tick", "ticks")
  "Each tick is worth {show(instrument.step)}, so {ticks} past {show(instrument.amount_at(numeral))} is {reading}."
}

pub fn verdict_on(gauge: Gauge, answer: Amount?, verdict: Verdict) -> Text {
  amount = answer else return "Next time, read it before you move on."
  said = "You said {show(amount)}"
  match verdict {
    :misread(:tick_worth(worth)) => "{said}, as if {miscount(gauge, amount, worth)}."
    :misread(:one_tick) => "{said}, which is one tick off."
    :misread(:wrong_numeral) => "{said}, which is one numeral off."
    else => "{said}."
  }
}

// `working` counts up from a numeral, so this says if the answer was counted back from the next.
fn miscount(gauge: Gauge, answer: Amount, worth: Amount) -> Text {
  (instrument, below) = (gauge.instrument, numeral_below(gauge))
  if answer == counted_from(gauge, below, worth) { return "each tick were worth {show(worth)}" }
  above = instrument.amount_at(below + instrument.scale().span)
  "you counted back from {show(above)} with each tick worth {show(worth)}"
}

// Says what the panel that was played at level `was` has done to the level.
pub fn level_news(was: Level, now: Conditions, is_halfway: Bool) -> Text {
  glance = seconds(now.glance_ms())
  if now.level > was {
    return "Up to level {now.level}. The glance shortens to {glance}."
  }

  if now.level < was {
    return "Down to level {now.level}. The glance lengthens to {glance}."
  }

  if now.level == top_level { return "You're holding the top level." }
  if is_halfway {
    "One more good catch for level {now.level + 1}."
  } else {
    "You stay at level {now.level}."
  }
}

// The next glance may be on the other panel, and so at another level.
pub fn level_journey(began: Level, reached: Level, next: Conditions) -> Text {
  journey = if began == reached {
    "began and ended at level {began}"
  } else {
    "went from level {began} to level {reached}"
  }

  "You {journey}. Your next glance is {seconds(next.glance_ms())}."
}

pub fn headline(marks: Marks) -> Text {
  (missed, false_alarms) = (marks.count(:missed), marks.count(:false_alarm))
  misses = missed.with_noun("miss", "misses")
  alarms = false_alarms.with_noun("false alarm", "false alarms")
  if missed > 0 and false_alarms > 0 { return "{misses} and {alarms}" }
  if missed > 0 { return misses }
  if false_alarms > 0 { return alarms }
  match marks.check?.verdict {
    none => "Right, nothing was wrong"
    some(:right) => "Caught, and read correctly"
    some(:misread(_)) => "Caught, but misread"
    some(:unread) => "Caught, but not read"
  }
}
