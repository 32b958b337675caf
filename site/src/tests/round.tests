// A whole round on the practice panel: its progress, its level and its summary.
import test_tabs { css, open_tab, wait }
import ./helpers/eyes { only_text }
import ./helpers/operator {
  answer, asked_about, heading, level, open_panel, play_perfectly, proceed, report, trouble_in,
}

with test_tabs

test "a perfect round has a panel with nothing wrong, and climbs a level for every two catches" {
  set_time_limit(120s)
  tab = open_tab("/")
  var troubled = 0, caught = 0
  for number in 1..=8 {
    trouble = trouble_in(play_perfectly(tab))
    caught += trouble.size
    if not trouble.is_empty() { troubled += 1 }
    expect heading(tab)
      == if trouble.is_empty() { "Right, nothing was wrong" } else { "Caught, and read correctly" }
    expect only_text(tab, ".progress") == "Panel {number} of 8"
    expect level(tab) == "Level {1 + troubled / 2}"
    expect (tab.count(css(".lit")), tab.count(css(".half-lit"))) == (1 + troubled / 2, troubled % 2)
    expect tab.count(css(".pip[data-grade=sharp]")) == troubled
  }

  proceed(tab)
  reached = 1 + troubled / 2
  expect 5 <= troubled <= 7
  expect tab.texts(css(".totals dd")) == ["{caught} of {caught}", "0", "0 of {troubled}", "0"]
  expect only_text(tab, ".journey")
    == "You went from level 1 to level {reached}. Your next glance is {11 - reached} seconds."

  _ = open_panel(tab)
  expect only_text(tab, ".progress") == "Panel 1 of 8" and tab.count(css(".pip[data-grade]")) == 0
}

test "flagging everything for a whole round earns false alarms, and no level" {
  set_time_limit(120s)
  tab = open_tab("/")
  var caught = 0
  for _ in 0..8 {
    sights = open_panel(tab)
    caught += trouble_in(sights).size
    report(tab, sights)
    answer(tab, asked_about(tab, sights).value)
    expect level(tab) == "Level 1" and tab.count(css(".half-lit")) == 0
  }

  proceed(tab)
  expect tab.texts(css(".totals dd")) == ["{caught} of {caught}", "0", "0 of 8", "{96 - caught}"]
}

test "the summary's miniatures show where each miss was" {
  set_time_limit(120s)
  tab = open_tab("/")
  var missed = List<(Int, Int)>()
  for number in 1..=8 {
    for index, sight in open_panel(tab) {
      if sight.is_out() { missed.push((number, index + 1)) }
    }

    report(tab, [])
  }

  proceed(tab)
  expect tab.texts(css(".totals dd")) == ["0 of {missed.size}", "{missed.size}", "0 of 0", "0"]
  expect tab.count(css("[data-outcome=missed]")) == missed.size
  for (panel, dot) in missed {
    expect tab.attribute(css(".summary li:nth-child({panel}) i:nth-child({dot})"), "data-outcome")
      == "missed"
  }
}

test "the summary rings each gauge that was misread, and no other" {
  set_time_limit(120s)
  tab = open_tab("/")
  var misread = List<(Int, Int)>()
  for number in 1..=8 {
    sights = open_panel(tab)
    report(tab, trouble_in(sights))
    if trouble_in(sights).is_empty() { continue }
    asked = asked_about(tab, sights)
    answer(tab, if number <= 4 { asked.high } else { asked.value })
    if number <= 4 {
      misread.push((number, (sights.find(asked) else panic("it's on the panel")) + 1))
    }
  }

  proceed(tab)
  expect tab.count(css(".miniature .misread")) == misread.size
  for (panel, dot) in misread {
    expect tab.count(css(".summary li:nth-child({panel}) .misread:nth-child({dot})")) == 1
  }
}

test "the glance shortens after a step up, and lengthens again after a miss" {
  tab = open_tab("/")
  while level(tab) == "Level 1" { _ = play_perfectly(tab) }
  expect only_text(tab, ".level-news") == "Up to level 2. The glance shortens to 9 seconds."

  tab.reload()
  expect level(tab) == "Level 2"
  while trouble_in(open_panel(tab)).is_empty() { report(tab, []) }
  wait(8950ms)
  expect heading(tab) == "Scan the panel"
  wait(100ms)
  expect heading(tab) == "Which were out of range?"
  proceed(tab)
  expect only_text(tab, ".level-news") == "Down to level 1. The glance lengthens to 10 seconds."
}
