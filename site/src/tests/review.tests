// Flagging gauges, and what the review says of the flags. question.tests has the reading.
import test_tabs { css, open_tab, wait }
import ./helpers/operator { answer, heading, open_panel, open_troubled_panel, report, trouble_in }

with test_tabs

test "a flag can be taken back, and the button counts those that are left" {
  tab = open_tab("/")
  _ = open_panel(tab)
  expect tab.is_disabled(css("#a1"))
  wait(11s)
  expect tab.is_visible("Nothing was wrong")
  for place in ["a1", "b2", "c3", "b2"] { tab.click(css("#{place}")) }
  expect tab.is_visible("Report 2 gauges")
  expect tab.texts(css("#a1 .callout, #c3 .callout")) == ["Flagged", "Flagged"]
    and tab.count(css(".callout")) == 2
}

test "the review calls out a miss and a false alarm on the right gauges" {
  tab = open_tab("/")
  sights = open_troubled_panel(tab)
  calm = sights.filter(sight => not sight.is_out())[0]
  report(tab, [calm])
  answer(tab, calm.value)
  for sight in sights {
    callouts: List<Text> = if sight.is_out() {
      ["Missed"]
    } else if sight == calm {
      ["False alarm"]
    } else {
      []
    }

    expect tab.texts(css("#{sight.place} .callout")) == callouts
  }

  expect heading(tab) == "{trouble_in(sights).size.with_noun("miss", "misses")} and 1 false alarm"
}

test "the review lists what each missed gauge read, and which limit it was past" {
  tab = open_tab("/")
  trouble = trouble_in(open_troubled_panel(tab))
  report(tab, [])
  lines = tab.texts(css(".findings li"))
  expect lines.size == trouble.size
  for index, sight in trouble {
    (side, limit) = if sight.value > sight.high {
      ("above", sight.high)
    } else {
      ("below", sight.low)
    }

    expect lines[index].starts_with("Missed: {sight.name} read {sight.value} ")
    expect lines[index].ends_with(", {side} its limit of {limit}.")
  }
}
