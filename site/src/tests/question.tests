// The question about one gauge's reading, and the lesson that follows it.
import test_tabs { BrowserTab, css, open_tab, wait }
import ../rules/instrument { built_in }
import ../rules/ladder { Standing }
import ./helpers/eyes { Sight, band_of, only_text, ruler_of, value_under }
import ./helpers/history { History, open_with }
import ./helpers/operator { answer, heading, open_panel, proceed, reach_question, report }

with test_tabs

test "the value that the needle was drawn at is the right answer" {
  tab = open_tab("/")
  sight = reach_question(tab)
  expect tab.count(css(".needle")) == 0 and only_text(tab, "#{sight.place} .callout") == "This one"
  answer(tab, sight.value)
  expect heading(tab) == "Caught, and read correctly" and tab.count(css(".wrong-needle")) == 0
}

fn expect_same_scale(tab: BrowserTab, close_up: Str, sight: Sight) {
  expect ruler_of(tab, close_up) == ruler_of(tab, "#{sight.place}")
  expect tab.texts(css("{close_up} .numeral")) == tab.texts(css("#{sight.place} .numeral"))
  expect band_of(tab, close_up) == (sight.low, sight.high)
}

test "the question and the lesson show the scale and the unit of the gauge that's asked about" {
  set_time_limit(120s)
  tab = open_tab("/")
  for index, instrument in built_in {
    if index == 8 { proceed(tab) }  // This passes the summary.
    sight =
      open_panel(tab).first_where(it => it.name == instrument.label) else panic("it's missing")
    report(tab, [sight])
    expect heading(tab) == "What did {sight.name} read?"
    expect only_text(tab, ".entry label") == "Reading, in {instrument.unit}"
    expect_same_scale(tab, "form", sight)

    answer(tab, sight.value)
    expect only_text(tab, ".lesson h3") == "{sight.name}: read correctly"
    expect value_under(tab, ".lesson", ".needle") == sight.value
    expect_same_scale(tab, ".lesson", sight)
  }
}

test "the question has the panel's limit marks, and doesn't give the reading away" {
  tab = open_with(History { standing: Standing { level: 9 } })
  sight = reach_question(tab)
  expect tab.count(css(".band")) == 0
  expect value_under(tab, "form", ".tick + .limit-mark") == sight.low
  expect value_under(tab, "form", ".limit-mark + .limit-mark") == sight.high
  expect tab.count(css(".dial[aria-label='Needle hidden']")) == 13
    and tab.value(css("#reading")) == ""
}

test "a wrong answer is drawn beside the true needle, and the gauge still counts as caught" {
  tab = open_tab("/")
  sight = reach_question(tab)
  answer(tab, sight.high)
  expect heading(tab) == "Caught, but misread"
  expect only_text(tab, "#{sight.place} .callout") == "Caught"
  expect value_under(tab, ".lesson", ".wrong-needle") == sight.high
  expect value_under(tab, ".lesson", ".needle") == sight.value
}

test "an answer that's blank, off the scale or not a number isn't marked" {
  tab = open_tab("/")
  sight = reach_question(tab)
  for typed in ["", "-1", "601", "high", "99999999999999999999"] {
    tab.type(css("#reading"), typed)
    tab.press("enter")
    expect heading(tab) == "What did {sight.name} read?"
    if typed is "" | "-1" | "601" { expect tab.is_visible(css(".entry [role=alert]")) }
  }

  answer(tab, sight.value)
  expect heading(tab) == "Caught, and read correctly"
}

test "an answer isn't rounded to the reading, or taken from what was typed before" {
  tab = open_tab("/")
  sight = reach_question(tab)
  for typed in [(sight.value + 0.001).to_fixed(3), "{sight.value}x", ""] {
    tab.type(css("#reading"), sight.value.to_fixed(2))
    tab.type(css("#reading"), typed)
    tab.press("enter")
    expect heading(tab) == "What did {sight.name} read?"
  }
}

test "the question can be passed, even with something typed, but not by a double click" {
  tab = open_tab("/")
  sight = reach_question(tab)
  tab.click("I didn't read it")
  expect heading(tab) == "What did {sight.name} read?"
  tab.type(css("#reading"), "3")
  wait(1s)
  tab.click("I didn't read it")
  expect heading(tab) == "Caught, but not read"
}
