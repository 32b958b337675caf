// Where things go on a dial. Ticks, numerals, limits and needles are all placed by `offset`.
import ./amount { Amount }
import ./gauge { Gauge }
import ./instrument { Face, Instrument, Tick }

// The length of a face's scale, in hundredths of a degree, or of a drawing unit if it's upright.
pub table travel(face: Face) -> Int {
  :round   => 27_000
  :fan     => 10_800
  :upright => 15_600
}

// A share of a scale's length. It's a fraction, since 28 ticks don't divide a face's travel evenly,
// and nor need a limit.
pub data Offset { part: Int, whole: Int }

// How far along its scale an amount lies.
pub fn offset(instrument: Instrument, amount: Amount) -> Offset {
  claim result.part == amount - instrument.start
  claim result.whole == instrument.last * instrument.step > 0

  Offset { part: amount - instrument.start, whole: instrument.end() - instrument.start }
}

// The same, in the units of `travel`.
pub fn Offset.along(self, face: Face) -> F64 { F64(travel(face) * @part) / F64(@whole) }

pub fn needle_offset(gauge: Gauge) -> Offset {
  // The needle is exactly as far along the scale as the marked value is, with nothing rounded off.
  spec instrument = gauge.instrument
  claim result.part * (instrument.end() - instrument.start)
    == result.whole * (gauge.reading() - instrument.start)
  claim 0 <= result.part <= result.whole and result.whole > 0

  offset(gauge.instrument, gauge.reading())
}

// Ticks, numerals and limits are as exact as the needle, so each tick is the same distance from the
// next.
pub proof fn ticks_are_evenly_spaced(instrument: Instrument, tick: Tick) {
  require tick <= instrument.last

  spec at = offset(instrument, instrument.amount_at(tick))
  claim at.part * instrument.last == at.whole * tick
}
