// Wording that several views share.
import ./rules/amount { show }
import ./rules/gauge { Gauge }

pub fn seconds(ms: Int) -> Text { "{show(ms / 10)} seconds" }

// Says where a needle stood, as in "46 kPa, above its limit of 42".
pub fn state_of(gauge: Gauge) -> Text {
  (instrument, reading) = (gauge.instrument, gauge.reading())
  relation = if reading > instrument.highest_allowed() {
    "above its limit of {show(instrument.highest_allowed())}"
  } else if reading < instrument.lowest_allowed() {
    "below its limit of {show(instrument.lowest_allowed())}"
  } else {
    "within {instrument.limits()}"
  }

  "{show(reading)} {instrument.unit}, {relation}"
}

expect seconds(10_000) == "10 seconds" and seconds(4500) == "4.5 seconds"
