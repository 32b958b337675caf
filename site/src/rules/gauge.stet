// An instrument with its needle somewhere that's fair to ask about.
import ./amount { Amount }
import ./instrument { Instrument, Tick }

// No needle comes closer to a limit than this many ticks' worth.
pub const least_margin = 2

pub type Gauge { pub readonly instrument: Instrument, pub readonly tick: Tick }
  claim is_fair(@instrument, @tick)

// The tick is on the scale, and at least two ticks' worth from each limit.
pub spec fn is_fair(instrument: Instrument, tick: Int) -> Bool {
  value = instrument.start + tick * instrument.step
  0 <= tick <= instrument.last
    and (if instrument.low is some(low) { (value - low).abs() >= 2 * instrument.step })
    and (if instrument.high is some(high) { (value - high).abs() >= 2 * instrument.step })
}

// This is the only way to make a gauge. It's none if the needle would be off the scale, or too near
// a limit to judge.
pub fn Gauge.at(instrument: Instrument, tick: Int) -> Gauge? {
  claim if result is some(gauge) { gauge.instrument == instrument and gauge.tick == tick }
  claim (result is not none) == is_fair(instrument, tick)

  if not (0 <= tick <= instrument.last) { return none }
  if is_too_near(instrument, tick, instrument.low) { return none }
  if is_too_near(instrument, tick, instrument.high) { return none }
  Gauge { instrument, tick }
}

fn is_too_near(instrument: Instrument, tick: Tick, limit: Amount?) -> Bool {
  amount = limit else return false
  (instrument.amount_at(tick) - amount).abs() < least_margin * instrument.step
}

// The value that answers are marked against.
pub fn Gauge.reading(self) -> Amount { @instrument.amount_at(@tick) }

pub fn Gauge.is_out(self) -> Bool {
  claim result == is_past_a_limit(@instrument, @reading())

  @reading() < @instrument.lowest_allowed() or @reading() > @instrument.highest_allowed()
}

pub spec fn is_past_a_limit(instrument: Instrument, value: Int) -> Bool {
  (instrument.low is some(low) and value < low) or (instrument.high is some(high) and value > high)
}

// Everywhere that this instrument's needle may be when it's out of range, or when it's in range.
pub fn fair_gauges(instrument: Instrument, is_out: Bool) -> List<Gauge> {
  claim every gauge in result { gauge.instrument == instrument and gauge.is_out() == is_out }
  claim result.is_empty() != has_fair_tick(instrument, is_out)

  var gauges = List<Gauge>()
  for tick in 0..=instrument.last {
    if Gauge.at(instrument, tick) is some(gauge) and gauge.is_out() == is_out { gauges.push(gauge) }
  }

  gauges
}

pub spec fn has_fair_tick(instrument: Instrument, is_out: Bool) -> Bool {
  any tick in 0..=instrument.last {
    is_fair(instrument, tick)
      and is_past_a_limit(instrument, instrument.start + tick * instrument.step) == is_out
  }
}

// Someone who misjudges a needle by a whole tick still finds it on the right side of each limit.
pub proof fn a_tick_of_doubt_changes_nothing(gauge: Gauge, seen: Int) {
  require (seen - gauge.reading()).abs() <= gauge.instrument.step
  claim is_past_a_limit(gauge.instrument, seen) == gauge.is_out()
  claim if gauge.instrument.low is some(low) { seen != low }
  claim if gauge.instrument.high is some(high) { seen != high }
}
