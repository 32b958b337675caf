import test_tabs { css, open_tab }
import ../rules/ladder { Standing }
import ../rules/logbook { Logbook }
import ./eyes { band_of, number, only_text, see_panel, value_under }
import ./history { open_with }

with test_tabs

test "each band runs between the limits that are printed under it" {
  tab = open_tab("/")
  for sight in see_panel(tab) {
    (from, to) = band_of(tab, "#{sight.place}")
    expect (from - sight.low).abs() < 0.0001 and (to - sight.high).abs() < 0.0001
  }
}

test "from level 6 there's a mark at each limit, in place of the band" {
  tab = open_with(Logbook { standing: Standing { level: 6 } })
  expect tab.count(css(".band")) == 0
  for sight in see_panel(tab) {
    expect value_under(tab, "#{sight.place}", ".tick + .limit-mark") == sight.low
    expect value_under(tab, "#{sight.place}", ".limit-mark + .limit-mark") == sight.high
  }
}

test "the ticks are evenly spaced, and the numerals are at the long ones" {
  set_time_limit(120s)
  tab = open_with(Logbook { standing: Standing { level: 6 } })
  for sight in see_panel(tab) {
    dial = "#{sight.place}"
    var values = List<F64>(), at_long_ticks = List<F64>()
    for nth in 1..=tab.count(css("{dial} .tick")) {
      value = value_under(tab, dial, "path:nth-of-type({nth})")
      values.push(value)
      if tab.count(css("{dial} .long:nth-of-type({nth})")) == 1 { at_long_ticks.push(value) }
    }

    expect at_long_ticks == tab.texts(css("{dial} .numeral")).map(text => number(text))
    for i in 2..values.size {
      expect (values[i] - 2.0 * values[i - 1] + values[i - 2]).abs() < 0.0001
    }
  }
}

test "the value that's reported for each gauge is the one that its needle is drawn at" {
  set_time_limit(120s)
  tab = open_tab("/")
  for _ in 0..5 {
    for sight in see_panel(tab) {
      tab.click(css("#{sight.place}"))
      (_, said) = only_text(tab, ".try-it").cut_text(" reads ")
      expect number((said else "").cut(' ').0) == sight.value
    }

    tab.reload()
  }
}
