// Where things go on a dial. Ticks, numerals, limits and needles are all placed by `offset`.
import ./amount { Amount }
import ./gauge { Gauge }
import ./instrument { Face, Instrument, Tick }

// The length of a face's scale, in hundredths of a degree, or of a drawing unit if it's upright.
pub table travel(face: Face) -> Int {
  :round   => 27_000
  :fan     => 10_800
  :upright => 15_600
}

// How far along its scale an amount lies, in the units of `travel`.
pub fn offset(instrument: Instrument, amount: Amount) -> Int {
  travel(instrument.face) * (amount - instrument.start) / (instrument.end() - instrument.start)
}

pub fn needle_offset(gauge: Gauge) -> Int {
  // The needle is exactly as far along the scale as the marked value is, with nothing rounded off.
  spec instrument = gauge.instrument
  claim result * (instrument.end() - instrument.start)
    == travel(instrument.face) * (gauge.reading() - instrument.start)
  claim 0 <= result <= travel(instrument.face)

  offset(gauge.instrument, gauge.reading())
}

// Ticks, numerals and limits are as exact as the needle, so each tick is the same distance from the
// next.
pub proof fn ticks_are_evenly_spaced(instrument: Instrument, tick: Tick) {
  claim offset(instrument, instrument.amount_at(tick)) * instrument.last
    == travel(instrument.face) * tick
}

expect offset(:ph, 400) == 0 and offset(:ph, 700) == 13_500 and offset(:ph, 1000) == 27_000
expect offset(:tank_level, 2500) == 3900
