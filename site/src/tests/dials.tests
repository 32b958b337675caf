import test_tabs { css, open_tab }
import ../rules/ladder { Standing }
import ../rules/logbook { Logbook }
import ./eyes { band_of, numeral, only_text, outline, places, ruler_of, see_panel, value_under }
import ./history { open_with }
import ./shapes { mean_of, number }

with test_tabs

test "each band runs between the limits that are printed under it" {
  tab = open_tab("/")
  for sight in see_panel(tab) {
    (from, to) = band_of(tab, "#{sight.place}")
    expect (from - sight.low).abs() < 0.0001 and (to - sight.high).abs() < 0.0001
  }
}

test "from level 6 there's a mark at each limit, in place of the band" {
  tab = open_with(Logbook { standing: Standing { level: 6 } })
  expect tab.count(css(".band")) == 0
  for sight in see_panel(tab) {
    expect value_under(tab, "#{sight.place}", ".tick + .limit-mark") == sight.low
    expect value_under(tab, "#{sight.place}", ".limit-mark + .limit-mark") == sight.high
  }
}

test "the ticks are evenly spaced, and the numerals are at the long ones" {
  set_time_limit(120s)
  tab = open_with(Logbook { standing: Standing { level: 6 } })
  for place in places {
    dial = "#{place}"
    ruler = ruler_of(tab, dial)
    var values = List<F64>(), at_long_ticks = List<F64>()
    for nth in 1..=tab.count(css("{dial} .tick")) {
      ends = outline(tab, "{dial} path:nth-of-type({nth})")
      value = ruler.value_at(ends[0])
      expect ruler.value_at(ends[1]) == value
      values.push(value)
      if tab.count(css("{dial} .long:nth-of-type({nth})")) == 1 { at_long_ticks.push(value) }
    }

    expect at_long_ticks == tab.texts(css("{dial} .numeral")).map(text => number(text))
    for i in 2..values.size {
      expect (values[i] - 2.0 * values[i - 1] + values[i - 2]).abs() < 0.0001
    }
  }
}

test "each numeral is in line with its own value" {
  tab = open_tab("/")
  for place in places {
    ruler = ruler_of(tab, "#{place}")
    for nth in 1..=tab.count(css("#{place} .numeral")) {
      printed = numeral(tab, "#{place} text:nth-of-type({nth})")
      expect ruler.value_at(printed.center) == printed.value
    }
  }
}

test "needles and limit marks reach the ticks, and point straight at them" {
  tab = open_with(Logbook { standing: Standing { level: 6 } })
  for place in places {
    ruler = ruler_of(tab, "#{place}")
    short_tick = outline(tab, "#{place} path:nth-of-type(2)").map(end => ruler.across(end)).sorted()
    for pointer in [".needle", ".tick + .limit-mark", ".limit-mark + .limit-mark"] {
      corners = outline(tab, "#{place} {pointer}")
      tip = ruler.tip_of(corners, pointer == ".needle")
      expect short_tick[0] <= ruler.across(tip) <= short_tick[1]
      expect ruler.value_at(mean_of(corners)) == ruler.value_at(tip)
    }
  }
}

test "the value that's reported for each gauge is the one that its needle is drawn at" {
  set_time_limit(120s)
  tab = open_tab("/")
  for _ in 0..5 {
    for sight in see_panel(tab) {
      tab.click(css("#{sight.place}"))
      (_, said) = only_text(tab, ".try-it").cut_text(" reads ")
      expect number((said else "").cut(' ').0) == sight.value
    }

    tab.reload()
  }
}
