// Outlet pH, as it is in the sample plant. The amounts are in hundredths.
const outlet = Design {
  label: "Outlet pH",
  unit: "pH",
  face: :round,
  start: 400,
  end: 1000,
  step: 20,
  low: 650,
  high: 850,
}

const filtrate = Design { ..outlet, start: 0, end: 100, step: 5, low: none, high: 30 }
const uv_dose = Design { ..outlet, start: 0, end: 20_000, step: 1000, low: 8000, high: none }
const filter = Design { ..outlet, start: 0, end: 10_000, step: 500, low: none, high: 7000 }

fn readings(design: Design, is_out: Bool) -> Text {
  fair_gauges(design.build(:c4), is_out).map(gauge => show(gauge.reading())).join(" ")
}

fn verdict(design: Design) -> Text {
  _ = design.build(:c4) catch fault { return fault.reason }
  "accepted"
}

test "a needle keeps two ticks' worth from limits that are between ticks" {
  expect readings(outlet, false) == "7 7.2 7.4 7.6 7.8 8"
  expect readings(outlet, true) == "4 4.2 4.4 4.6 4.8 5 5.2 5.4 5.6 5.8 6 9 9.2 9.4 9.6 9.8 10"
}

test "a needle can be anywhere on the allowed side of a lone limit" {
  expect readings(filtrate, false) == "0 0.05 0.1 0.15 0.2"
  expect readings(filtrate, true) == "0.4 0.45 0.5 0.55 0.6 0.65 0.7 0.75 0.8 0.85 0.9 0.95 1"
  expect readings(uv_dose, true) == "0 10 20 30 40 50 60"
  expect readings(uv_dose, false) == "100 110 120 130 140 150 160 170 180 190 200"
}

test "a gauge needs one fair tick in range, and one out of range" {
  expect readings(Design { ..outlet, low: 680, high: 760 }, false) == "7.2"
  expect verdict(Design { ..outlet, low: 670, high: 750 })
    == "No tick in range is at least two ticks' worth from each limit."
  expect readings(Design { ..filtrate, high: 90 }, true) == "1"
  expect verdict(Design { ..filtrate, high: 95 })
    == "No tick out of range is at least two ticks' worth from each limit."
}

test "each rule about a scale or a limit has its own reason" {
  ticks = "The end must be 10 to 30 ticks from the start."
  numeral = "The end must be a numeral, and they come every 4 ticks from the start."
  (design, reason) = each(
    (Design { ..filter, step: 300 }, "A tick's worth must be 1, 2, 2.5 or 5 times a power of ten."),
    (Design { ..filter, step: 0 }, "A tick's worth must be 1, 2, 2.5 or 5 times a power of ten."),
    (Design { ..filter, step: 200 }, ticks),
    (Design { ..filter, step: 2000 }, ticks),
    (Design { ..filter, end: 9000 }, numeral),
    (Design { ..filter, end: 10_100 }, numeral),
    (Design { ..filter, end: 0 }, "The end must be above the start."),
    (Design { ..filter, high: none }, "It needs a low limit, a high limit or both."),
    (Design { ..filter, low: 7000 }, "The low limit must be below the high limit."),
    (Design { ..filter, high: 10_100 }, "The high limit must be on the scale."),
    (Design { ..outlet, low: 399 }, "The low limit must be on the scale."),
    (Design { ..filter, high: 6025 }, "The high limit 60.25 has more than four characters."),
    (
      Design { ..filter, start: 50, end: 10_050 },
      "The numeral 100.5 has more than four characters.",
    ),
    (
      Design { ..filter, start: 25, end: 10_025 },
      "The numeral 20.25 has more than four characters.",
    ),
  )
  expect verdict(design) == reason
}

test "the finest and the coarsest scales are accepted, and so is a limit at either end" {
  design = each(
    Design { ..outlet, start: 0, end: 10, step: 1, low: 0, high: 5 },
    Design { ..outlet, start: 199_900, end: 999_900, step: 50_000, low: 500_100, high: 999_900 },
  )
  expect verdict(design) == "accepted"
}

test "a worth is accepted just if it's 1, 2, 2.5 or 5 times a power of ten" {
  for step in 1..=999_900 {
    var digits = step
    while digits % 10 == 0 { digits /= 10 }
    expect scale_for(step)?.name == match digits {
      1 => some("ones")
      2 => some("twos")
      5 => some("fives")
      25 => some("quarters")
      else => none
    }
  }
}
