// The twelve instruments of the plant, with their scales and limits.
import ./amount { Amount, show }

// A tick on a scale, counted from 0 at its low end.
pub type Tick = Int where 0 <= it <= 30

pub type Face = round | fan | upright

// Scales are grouped by the counting that they ask for, wherever the decimal point falls. A span is
// the number of ticks from one numeral to the next.
pub table Scale | label: Str              | examples: Str | span: Int {
  ones          | "Ticks worth one"       | "1 or 0.1"    | 5
  twos          | "Ticks worth two"       | "2 or 0.2"    | 5
  fives         | "Ticks worth five"      | "5 or 0.5"    | 4
  quarters      | "Ticks worth a quarter" | "25 or 0.25"  | 4
}

// A scale runs from `start` in steps of `step` to its `last` tick. The limits are the ticks `low`
// and `high`.
pub table Instrument | label: Str | unit: Str | face: Face | scale: Scale | start: Amount
    | step: Amount | last: Tick | low: Tick | high: Tick {
  chlorine     | "Chlorine"     | "mg/L"   | :fan     | :ones     | 0    | 10   | 25 | 8  | 18
  turbidity    | "Turbidity"    | "NTU"    | :round   | :ones     | 0    | 10   | 20 | 0  | 12
  temperature  | "Feed temp"    | "°C"     | :upright | :ones     | 1000 | 100  | 20 | 5  | 15
  ph           | "Outlet pH"    | "pH"     | :round   | :twos     | 400  | 20   | 30 | 11 | 22
  head_loss    | "Head loss"    | "kPa"    | :round   | :twos     | 0    | 200  | 30 | 7  | 21
  oxygen       | "Oxygen"       | "mg/L"   | :fan     | :twos     | 0    | 20   | 25 | 7  | 18
  tank_level   | "Tank level"   | "%"      | :upright | :fives    | 0    | 500  | 20 | 5  | 15
  uv_dose      | "UV dose"      | "mJ/cm²" | :round   | :fives    | 4000 | 500  | 24 | 8  | 19
  pressure     | "Pump head"    | "bar"    | :round   | :fives    | 0    | 50   | 24 | 7  | 17
  flow         | "Inlet flow"   | "m³/h"   | :round   | :quarters | 0    | 2500 | 24 | 7  | 18
  conductivity | "Conductivity" | "µS/cm"  | :fan     | :quarters | 0    | 2500 | 20 | 5  | 14
  sludge       | "Sludge bed"   | "m"      | :upright | :quarters | 0    | 25   | 20 | 5  | 13
}

// The limits are on the scale, and the scale ends at a numeral.
claim every instrument: Instrument { instrument.low < instrument.high < instrument.last }
claim every instrument: Instrument { instrument.last % instrument.scale.span == 0 }

// Each instrument is in the group that its ticks belong to.
claim every instrument: Instrument {
  match instrument.scale {
    :ones => instrument.step is 10 | 100
    :twos => instrument.step is 20 | 200
    :fives => instrument.step is 50 | 500
    :quarters => instrument.step is 25 | 2500
  }
}

pub fn Instrument.amount_at(self, tick: Tick) -> Amount { @start + tick * @step }

pub fn Instrument.lowest_allowed(self) -> Amount { @amount_at(@low) }
pub fn Instrument.highest_allowed(self) -> Amount { @amount_at(@high) }
pub fn Instrument.end(self) -> Amount { @amount_at(@last) }

// This is none for a number that's off the scale, which is a typing slip and not a misreading.
pub fn Instrument.on_scale(self, hundredths: Int) -> Amount? {
  claim (result is none) == (hundredths < @start or hundredths > @start + @last * @step)
  claim if result is some(amount) { amount == hundredths }

  if @start <= hundredths <= @end() { hundredths } else { none }
}

pub fn Instrument.has_numeral_at(self, tick: Tick) -> Bool { tick % @scale.span == 0 }

// The limits as they're printed under the gauge.
pub fn Instrument.limits(self) -> Text { "{show(@lowest_allowed())} – {show(@highest_allowed())}" }

expect Instrument.ph.limits() == "6.2 – 8.4"
expect Instrument.uv_dose.limits() == "80 – 135"
expect Instrument.sludge.limits() == "1.25 – 3.25"
