// An instrument's name, scale and limits, and the twelve on the practice panel.
import ./amount { Amount, largest_amount, show }
import ./place { Place }

// A tick on a scale, counted from 0 at its low end.
pub type Tick = Int where 0 <= it <= 30

pub type Face = round | fan | upright

// Scales are grouped by the counting that they ask for, wherever the decimal point falls. A span is
// the number of ticks from one numeral to the next.
pub table Scale | label: Str              | examples: Str | span: Int {
  ones          | "Ticks worth one"       | "1 or 0.1"    | 5
  twos          | "Ticks worth two"       | "2 or 0.2"    | 5
  fives         | "Ticks worth five"      | "5 or 0.5"    | 4
  quarters      | "Ticks worth a quarter" | "25 or 0.25"  | 4
}

// The group that ticks of this worth belong to, if they belong to any.
pub table scale_for(step: Amount) -> Scale? {
  1 or 10 or 100 or 1000 or 10_000 or 100_000 => :ones
  2 or 20 or 200 or 2000 or 20_000 or 200_000 => :twos
  5 or 50 or 500 or 5000 or 50_000 or 500_000 => :fives
  25 or 250 or 2500 or 25_000 or 250_000      => :quarters
  else                                        => none
}

// What a logbook knows a dial by. One of the plant's is known by its place, so it can be renamed.
pub type DialId =
  | chlorine
  | turbidity
  | temperature
  | ph
  | head_loss
  | oxygen
  | tank_level
  | uv_dose
  | pressure
  | flow
  | conductivity
  | sludge
  | plant(Place, Scale)

pub fn DialId.scale(self) -> Scale {
  match self {
    :chlorine | :turbidity | :temperature => :ones
    :ph | :head_loss | :oxygen => :twos
    :tank_level | :uv_dose | :pressure => :fives
    :flow | :conductivity | :sludge => :quarters
    :plant(_, scale) => scale
  }
}

// A scale runs from `start` in steps of `step` to its `last` tick. The limits needn't be on ticks.
// One that's tagged is out of service.
pub data Instrument {
  id: DialId,
  label: Text,
  unit: Text,
  face: Face,
  start: Amount,
  step: Amount,
  last: Tick,
  low: Amount?,
  high: Amount?,
  is_tagged: Bool = false,
}
  where scale_for(step) == some(id.scale())
    and last >= 10
    and last % id.scale().span == 0
    and start + last * step <= largest_amount
    and are_limits_on(start, start + last * step, low, high)

// There's a limit or two, in order and on the scale.
fn are_limits_on(start: Int, end: Int, low: Amount?, high: Amount?) -> Bool {
  match (low, high) {
    (some(least), some(most)) => start <= least < most <= end
    (some(limit), none) | (none, some(limit)) => start <= limit <= end
    (none, none) => false
  }
}

pub const built_in: List<Instrument> = [
  row(:chlorine, "Chlorine", "mg/L", :fan, 0, 10, 25, 80, 180),
  row(:turbidity, "Turbidity", "NTU", :round, 0, 10, 20, 0, 120),
  row(:temperature, "Feed temp", "°C", :upright, 1000, 100, 20, 1500, 2500),
  row(:ph, "Outlet pH", "pH", :round, 400, 20, 30, 620, 840),
  row(:head_loss, "Head loss", "kPa", :round, 0, 200, 30, 1400, 4200),
  row(:oxygen, "Oxygen", "mg/L", :fan, 0, 20, 25, 140, 360),
  row(:tank_level, "Tank level", "%", :upright, 0, 500, 20, 2500, 7500),
  row(:uv_dose, "UV dose", "mJ/cm²", :round, 4000, 500, 24, 8000, 13_500),
  row(:pressure, "Pump head", "bar", :round, 0, 50, 24, 350, 850),
  row(:flow, "Inlet flow", "m³/h", :round, 0, 2500, 24, 17_500, 45_000),
  row(:conductivity, "Conductivity", "µS/cm", :fan, 0, 2500, 20, 12_500, 35_000),
  row(:sludge, "Sludge bed", "m", :upright, 0, 25, 20, 125, 325),
]

// There are twelve different dials, and none can be taken for one of the plant's.
claim built_in.size == 12 and every i in 0..12 {
  built_in[i].id is not :plant(_, _) and every j in 0..i { built_in[j].id != built_in[i].id }
}

claim every instrument in built_in { not instrument.is_tagged }

fn row(
  id: DialId,
  label: Str,
  unit: Str,
  face: Face,
  start: Amount,
  step: Amount,
  last: Tick,
  low: Amount,
  high: Amount,
) -> Instrument {
  Instrument { id, label, unit, face, start, step, last, low, high }
}

pub fn Instrument.scale(self) -> Scale { @id.scale() }

pub fn Instrument.amount_at(self, tick: Tick) -> Amount { @start + tick * @step }

pub fn Instrument.end(self) -> Amount { @amount_at(@last) }

// With a lone limit, all of the scale on its other side is allowed.
pub fn Instrument.lowest_allowed(self) -> Amount { @low else @start }
pub fn Instrument.highest_allowed(self) -> Amount { @high else @end() }

// This is none for a number that's off the scale, which is a typing slip and not a misreading.
pub fn Instrument.on_scale(self, hundredths: Int) -> Amount? {
  claim (result is none) == (hundredths < @start or hundredths > @start + @last * @step)
  claim if result is some(amount) { amount == hundredths }

  if @start <= hundredths <= @end() { hundredths } else { none }
}

pub fn Instrument.has_numeral_at(self, tick: Tick) -> Bool { tick % @scale().span == 0 }

pub fn Instrument.numerals(self) -> List<Amount> {
  span = @scale().span
  List.filled_by(@last / span + 1, nth => @amount_at(nth * span))
}

// The limits as they're printed under the gauge.
pub fn Instrument.limits(self) -> Text {
  (low, high) = (show(@lowest_allowed()), show(@highest_allowed()))
  if @high is none { "min {low}" } else if @low is none { "max {high}" } else { "{low} – {high}" }
}

test "the practice panel's limits are printed as they always were" {
  expect built_in.map(it => it.limits()) == [
    "0.8 – 1.8", "0 – 1.2", "15 – 25", "6.2 – 8.4", "14 – 42", "1.4 – 3.6", "25 – 75", "80 – 135",
    "3.5 – 8.5", "175 – 450", "125 – 350", "1.25 – 3.25",
  ]
}

expect Instrument { ..built_in[7], high: none }.limits() == "min 80"
expect Instrument { ..built_in[0], low: none, high: 30 }.limits() == "max 0.3"
