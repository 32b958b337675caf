// Which scales and limits a plant's gauge may have.
import ./amount { Amount, show }
import ./gauge { fair_gauges, has_fair_tick }
import ./instrument { Face, Instrument, Tick, scale_for }
import ./place { Place }

// Why a gauge was refused, as a sentence for whoever typed it.
pub data Fault { reason: Text }

// A gauge that has been read from the form, and may yet be refused.
pub data Design {
  label: Text,
  unit: Text,
  face: Face,
  start: Amount,
  end: Amount,
  step: Amount,
  low: Amount?,
  high: Amount?,
  is_tagged: Bool = false,
}

pub fn Design.build(self, place: Place) -> Instrument {
  claim succeeds == is_allowed(self)
  claim if succeeds {
    result.id == :plant(place, result.scale()) and has_room(result)
  }

  // What's drilled is just what was asked for.
  claim if succeeds {
    (result.label, result.unit, result.face) == (@label, @unit, @face)
      and (result.start, result.end(), result.step) == (@start, @end, @step)
      and (result.low, result.high, result.is_tagged) == (@low, @high, @is_tagged)
  }

  scale = scale_for(@step)
    else fail Fault { reason: "A tick's worth must be 1, 2, 2.5 or 5 times a power of ten." }

  last = @count_ticks(scale.span)
  @check_limits()
  instrument = Instrument {
    id: :plant(place, scale),
    label: @label,
    unit: @unit,
    face: @face,
    start: @start,
    step: @step,
    last,
    low: @low,
    high: @high,
    is_tagged: @is_tagged,
  }

  for tick in 0..=last {
    if instrument.has_numeral_at(tick) { check_print("numeral", instrument.amount_at(tick)) }
  }

  if fair_gauges(instrument, false).is_empty() {
    fail Fault { reason: "No tick in range is at least two ticks' worth from each limit." }
  }

  if fair_gauges(instrument, true).is_empty() {
    fail Fault { reason: "No tick out of range is at least two ticks' worth from each limit." }
  }

  instrument
}

fn Design.count_ticks(self, span: Int) -> Tick {
  length = @end - @start
  if length <= 0 { fail Fault { reason: "The end must be above the start." } }
  if not (10 * @step <= length <= 30 * @step) {
    fail Fault { reason: "The end must be 10 to 30 ticks from the start." }
  }

  if length % @step != 0 or length / @step % span != 0 {
    fail Fault {
      reason: "The end must be a numeral, and they come every {span} ticks from the start.",
    }
  }

  length / @step
}

fn Design.check_limits(self) {
  if @low is none and @high is none {
    fail Fault { reason: "It needs a low limit, a high limit or both." }
  }

  if @low is some(low) { @check_limit("low limit", low) }
  if @high is some(high) { @check_limit("high limit", high) }
  if @low is some(low) and @high is some(high) and low >= high {
    fail Fault { reason: "The low limit must be below the high limit." }
  }
}

fn Design.check_limit(self, what: Str, limit: Amount) {
  if not (@start <= limit <= @end) { fail Fault { reason: "The {what} must be on the scale." } }
  check_print(what, limit)
}

fn check_print(what: Str, amount: Amount) {
  if show(amount).size > 4 {
    fail Fault { reason: "The {what} {show(amount)} has more than four characters." }
  }
}

// README.md's rules for a scale and its limits.
spec fn is_allowed(design: Design) -> Bool {
  scale = scale_for(design.step) else return false
  last = (design.end - design.start) / design.step
  design.end == design.start + last * design.step
    and 10 <= last <= 30
    and last % scale.span == 0
    and (every tick in 0..=last {
      if tick % scale.span == 0 { prints_in_four(design.start + tick * design.step) }
    })
    and (design.low is not none or design.high is not none)
    and (if design.low is some(low) { design.start <= low <= design.end and prints_in_four(low) })
    and (if design.high is some(high) {
      design.start <= high <= design.end and prints_in_four(high)
    })
    and (if design.low is some(low) and design.high is some(high) { low < high })
    and (any tick in 0..=last { is_well_inside(design, design.start + tick * design.step) })
    and (any tick in 0..=last { is_well_outside(design, design.start + tick * design.step) })
}

spec fn prints_in_four(value: Int) -> Bool { Amount.of(value) is some(it) and show(it).size <= 4 }

spec fn is_well_inside(design: Design, value: Int) -> Bool {
  (if design.low is some(low) { value >= low + 2 * design.step })
    and (if design.high is some(high) { value <= high - 2 * design.step })
}

spec fn is_well_outside(design: Design, value: Int) -> Bool {
  (design.low is some(low) and value <= low - 2 * design.step)
    or (design.high is some(high) and value >= high + 2 * design.step)
}

// It can be dealt both in range and out.
pub spec fn has_room(instrument: Instrument) -> Bool {
  has_fair_tick(instrument, true) and has_fair_tick(instrument, false)
}
