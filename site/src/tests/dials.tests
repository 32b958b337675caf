// Each dial's ticks, numerals, band, marks and needle, read back from its drawing.
import test_tabs { BrowserTab, css, open_tab }
import ../rules/ladder { Standing }
import ./helpers/eyes {
  Ruler, band_of, band_points, numeral, only_text, outline, places, ruler_of, see_panel,
  value_under,
}
import ./helpers/fitter { open_plant }
import ./helpers/history { History, open_with, save_plant }
import ./helpers/shapes { mean_of, number }

with test_tabs

// How far across the scale the two ends of a short tick are.
fn reach_of_ticks(tab: BrowserTab, dial: Str, ruler: Ruler) -> (F64, F64) {
  ends = outline(tab, "{dial} .long:nth-of-type(-n+2) + .tick").map(end => ruler.across(end))
  (min(ends[0], ends[1]), max(ends[0], ends[1]))
}

test "each band runs between the limits that are printed under it" {
  tab = open_tab("/")
  for sight in see_panel(tab) {
    expect band_of(tab, "#{sight.place}") == (sight.low, sight.high)
  }
}

test "each band lies on the ticks all the way along" {
  tab = open_tab("/")
  for place in places {
    ruler = ruler_of(tab, "#{place}")
    (near, far) = reach_of_ticks(tab, "#{place}", ruler)
    expect band_points(tab, "#{place}").all(point => near <= ruler.across(point) <= far)
  }
}

test "from level 6 there's a mark at each limit, in place of the band" {
  tab = open_with(History { standing: Standing { level: 6 } })
  expect tab.count(css(".band")) == 0
  for sight in see_panel(tab) {
    expect value_under(tab, "#{sight.place}", ".tick + .limit-mark") == sight.low
    expect value_under(tab, "#{sight.place}", ".limit-mark + .limit-mark") == sight.high
  }
}

test "the ticks are evenly spaced, and the numerals are at the long ones" {
  set_time_limit(120s)
  tab = open_with(History { standing: Standing { level: 6 } })
  for place in places {
    dial = "#{place}"
    ruler = ruler_of(tab, dial)
    var values = List<F64>(), at_long_ticks = List<F64>()
    for nth in 1..=tab.count(css("{dial} .tick")) {
      ends = outline(tab, "{dial} path:nth-of-type({nth})")
      value = ruler.value_at(ends[0])
      expect ruler.value_at(ends[1]) == value
      values.push(value)
      if tab.count(css("{dial} .long:nth-of-type({nth})")) == 1 { at_long_ticks.push(value) }
    }

    expect at_long_ticks == tab.texts(css("{dial} .numeral")).map(text => number(text))
    for i in 2..values.size {
      expect (values[i] - 2.0 * values[i - 1] + values[i - 2]).abs() < 0.0001
    }
  }
}

test "each numeral is in line with its own value" {
  tab = open_tab("/")
  for place in places {
    ruler = ruler_of(tab, "#{place}")
    for nth in 1..=tab.count(css("#{place} .numeral")) {
      printed = numeral(tab, "#{place} text:nth-of-type({nth})")
      expect ruler.value_at(printed.center) == printed.value
    }
  }
}

test "needles and limit marks reach the ticks, and point straight at them" {
  tab = open_with(History { standing: Standing { level: 6 } })
  for place in places {
    ruler = ruler_of(tab, "#{place}")
    (near, far) = reach_of_ticks(tab, "#{place}", ruler)
    for pointer in [".needle", ".tick + .limit-mark", ".limit-mark + .limit-mark"] {
      corners = outline(tab, "#{place} {pointer}")
      tip = ruler.tip_of(corners, pointer == ".needle")
      expect near <= ruler.across(tip) <= far
      expect ruler.value_at(mean_of(corners)) == ruler.value_at(tip)
    }
  }
}

test "the value that's reported for each gauge is the one that its needle is drawn at" {
  set_time_limit(120s)
  tab = open_tab("/")
  for _ in 0..5 {
    for sight in see_panel(tab) {
      tab.click(css("#{sight.place}"))
      (_, said) = only_text(tab, ".try-it").cut_text(" reads ")
      expect number((said else "").cut(' ').0) == sight.value
    }

    tab.reload()
  }
}

test "a scale of 28 ticks has them evenly spaced" {
  tab = open_plant()
  ruler = ruler_of(tab, "#a3")
  expect tab.count(css("#a3 .tick")) == 29
  expect tab.texts(css("#a3 .numeral")).join(" ") == "0 2 4 6 8 10 12 14"
  for tick in 0..=28 {
    ends = outline(tab, "#a3 path:nth-of-type({tick + 2})")  // The band is the first path.
    expect ruler.value_at(ends[0]) == F64(tick) / 2.0
  }
}

test "a band covers a lone limit's whole side, and can end between ticks" {
  tab = open_plant()
  expect tab.texts(css(":is(#b3, #c2, #c4) .limits b")) == ["max 0.3", "min 80", "6.5 – 8.5"]
  expect band_of(tab, "#b3") == (0.0, 0.3) and band_of(tab, "#c2") == (80.0, 200.0)
  (ruler, band) = (ruler_of(tab, "#c4"), band_points(tab, "#c4"))
  expect ruler.is_at(band[0], 6.5) and ruler.is_at(band[band.size - 1], 8.5)
}

test "at level 6 a lone limit has one mark, and a mark can be between ticks" {
  tab = open_plant()
  save_plant(tab, History { standing: Standing { level: 6 } })
  expect value_under(tab, "#b3", ".limit-mark") == 0.3 and tab.count(css("#b3 .limit-mark")) == 1
  expect value_under(tab, "#c2", ".limit-mark") == 80.0 and tab.count(css("#c2 .limit-mark")) == 1
  ruler = ruler_of(tab, "#c4")
  for (mark, limit) in [(".tick + .limit-mark", 6.5), (".limit-mark + .limit-mark", 8.5)] {
    expect ruler.is_at(ruler.tip_of(outline(tab, "#c4 {mark}"), false), limit)
  }
}
