import ./rules/instrument { built_in }
import ./rules/reading { judge }
import ./rules/samples { dial, gauge_at, sample_plant }

expect seconds(10_000) == "10 seconds" and seconds(4500) == "4.5 seconds"

expect state_of(gauge_at(:head_loss, 23)) == "46 kPa, above its limit of 42"
expect state_of(gauge_at(:chlorine, 3)) == "0.3 mg/L, below its limit of 0.8"
expect state_of(gauge_at(:sludge, 7)) == "1.75 m, within 1.25 – 3.25"

test "a lone limit and a missing unit are left out of the words" {
  (low, high) = each((some(1400), none), (none, some(4200)))
  gauge =
    Gauge.at(Instrument { ..dial(:head_loss), unit: "", low, high }, 15) else panic("it's fair")
  expect state_of(gauge)
    == if high is none { "30, within its limit of 14" } else { "30, within its limit of 42" }
}

expect working(gauge_at(:head_loss, 23)) == "Each tick is worth 2, so 3 ticks past 40 is 46."
expect working(gauge_at(:ph, 26)) == "Each tick is worth 0.2, so 1 tick past 9 is 9.2."
expect working(gauge_at(:flow, 20)) == "The needle was right on 500."

expect verdict_on(gauge_at(:head_loss, 23), 4300, :misread(:tick_worth(100)))
  == "You said 43, as if each tick were worth 1."

expect verdict_on(gauge_at(:head_loss, 23), 4400, :misread(:one_tick))
  == "You said 44, which is one tick off."

test "the news after a panel says what the level did" {
  now = Conditions { level: 7, is_bare: false }
  expect level_news(6, now, false) == "Up to level 7. The glance shortens to 4.5 seconds."
  expect level_news(7, now, true) == "One more good catch for level 8."
  expect level_news(7, now, false) == "You stay at level 7."
  expect level_news(10, Conditions { level: 10, is_bare: false }, true)
    == "You're holding the top level."
}

test "an answer that was counted back from the next numeral is explained that way" {
  gauge = gauge_at(:head_loss, 23)
  expect verdict_on(gauge, 4800, judge(gauge, 4800))
    == "You said 48, as if you counted back from 50 with each tick worth 1."
}

// The amount that follows these words in a lesson, if they're there.
fn amount_after(lesson: Str, words: Str) -> Int? {
  rest = try lesson.cut_text(words).1
  word = rest.cut(' ').0
  ((try (word.strip_suffix(".") else word).to_float()) * 100.0).round().to_int()
}

// Whether someone who follows the lesson's account of their slip gets the answer that they gave.
fn adds_up(lesson: Str, gauge: Gauge, answer: Int) -> Bool {
  (instrument, error) = (gauge.instrument, (answer - gauge.reading()).abs())
  if lesson.contains("one tick off") { return error == instrument.step }
  if lesson.contains("one numeral off") {
    return error == instrument.step * instrument.scale().span
  }

  slip = lesson.cut_text("as if").1 else return true
  worth = amount_after(slip, "worth ") else return false
  numeral = amount_after(slip, "from ") else amount_after(lesson, "past ") else return false
  worth != instrument.step
    and numeral + (gauge.reading() - numeral) / instrument.step * worth == answer
}

test "for every needle and every answer, the slip that the lesson names leads to that answer" {
  instrument = each(built_in + sample_plant().setup.instruments)
  for tick in 0..=instrument.last {
    gauge = Gauge.at(instrument, tick) else continue

    // Each slip gives a multiple of this.
    grain = if instrument.step < 10 { 1 } else if instrument.step < 100 { 5 } else { 100 }
    for multiple in instrument.start / grain..=instrument.end() / grain {
      answer = multiple * grain
      lesson = "{working(gauge)} {verdict_on(gauge, answer, judge(gauge, answer))}"
      expect adds_up(lesson, gauge, answer)
    }
  }
}
