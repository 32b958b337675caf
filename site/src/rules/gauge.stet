// An instrument with its needle somewhere that's fair to ask about.
import ./amount { Amount }
import ./instrument { Instrument, Tick }

// No needle comes closer to a limit than this many ticks.
pub const least_margin = 2

pub type Gauge { pub readonly instrument: Instrument, pub readonly tick: Tick }
  claim @tick <= @instrument.last
  claim (@tick - @instrument.low).abs() >= 2 and (@tick - @instrument.high).abs() >= 2

// This is the only way to make a gauge. It's none if the needle would be off the scale, or too near
// a limit to judge.
pub fn Gauge.at(instrument: Instrument, tick: Int) -> Gauge? {
  claim if result is some(gauge) { gauge.instrument == instrument and gauge.tick == tick }
  claim (result is not none)
    == (0 <= tick <= instrument.last
      and (tick - instrument.low).abs() >= 2
      and (tick - instrument.high).abs() >= 2)

  if not (0 <= tick <= instrument.last) { return none }
  if margin(instrument, tick) < least_margin { return none }
  Gauge { instrument, tick }
}

fn margin(instrument: Instrument, tick: Tick) -> Int {
  min((tick - instrument.low).abs(), (tick - instrument.high).abs())
}

// The value that answers are marked against.
pub fn Gauge.reading(self) -> Amount { @instrument.amount_at(@tick) }

pub fn Gauge.is_out(self) -> Bool {
  claim result == not (@instrument.lowest_allowed() <= @reading() <= @instrument.highest_allowed())

  @tick < @instrument.low or @tick > @instrument.high
}

// Someone who misjudges a needle by a whole tick still finds it on the right side of both limits.
pub proof fn a_tick_of_doubt_changes_nothing(gauge: Gauge, seen: Int) {
  require (seen - gauge.reading()).abs() <= gauge.instrument.step
  claim (seen < gauge.instrument.lowest_allowed() or seen > gauge.instrument.highest_allowed())
    == gauge.is_out()
  claim seen != gauge.instrument.lowest_allowed() and seen != gauge.instrument.highest_allowed()
}

test "a needle can't be within a tick of a limit, or off the scale" {
  // The limits of head loss are at ticks 7 and 21, and its last tick is 30.
  refused = List.filled_by(33, i => i - 1).filter(tick => Gauge.at(:head_loss, tick) is none)
  expect refused == [-1, 6, 7, 8, 20, 21, 22, 31]
}

test "a gauge is out below its low limit and above its high one" {
  (tick, reading, is_out) =
    each((5, 500, true), (13, 660, false), (20, 800, false), (24, 880, true))
  gauge = Gauge.at(:ph, tick) else panic("that's a fair tick")
  expect (gauge.reading(), gauge.is_out()) == (reading, is_out)
}
