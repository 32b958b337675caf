import test_tabs { css, open_tab, wait }
import ../rules/ladder { Level, Standing }
import ./helpers/eyes { attribute, only_text, places }
import ./helpers/history { History, open_with, practice_key }
import ./helpers/operator { answer, heading, open_panel, open_troubled_panel, report, trouble_in }

with test_tabs

test "the needles show only for the length of the glance" {
  tab = open_tab("/")
  tab.click("Start a round")
  expect heading(tab) == "Get ready" and tab.count(css(".needle")) == 0
  wait(1200ms)
  expect heading(tab) == "Scan the panel" and tab.count(css(".needle")) == 12
  expect tab.texts(css(".countdown")) == ["10"]
  wait(9950ms)
  expect tab.count(css(".needle")) == 12 and tab.texts(css(".countdown")) == ["1"]
  wait(100ms)
  expect heading(tab) == "Which were out of range?" and tab.count(css(".needle")) == 0
}

test "each level's glance lasts as long as the page says it will" {
  set_time_limit(120s)
  level: Level = each(1..=10)
  usual_ms = [10_000, 9000, 8000, 7000, 6000, 5000, 4500, 4000, 3500, 3000][level - 1]
  is_bare = each(false, true)
  ms = if is_bare { usual_ms * 2 } else { usual_ms }
  tab = open_with(History { standing: Standing { level } })
  if is_bare { tab.click("Bare dials") }
  expect tab.is_visible("{F64(ms) / 1000.0} seconds a glance")

  tab.click("Start a round")
  wait(1200ms)
  expect only_text(tab, ".desk h2 + p").starts_with("You have {F64(ms) / 1000.0} seconds.")
  expect tab.count(css(".band")) == if is_bare or level > 5 { 0 } else { 12 }
  expect tab.count(css(".limit-mark")) == if is_bare or level <= 5 { 0 } else { 24 }
  wait(Duration.from_ms(ms - 50))
  expect tab.count(css(".needle")) == 12
  wait(100ms)
  expect tab.count(css(".needle")) == 0
}

test "the timer's bar burns for the length of the glance" {
  tab = open_with(History { standing: Standing { level: 7 } })
  tab.click("Start a round")
  wait(1200ms)
  expect attribute(tab, ".fuse", "style").contains(" 4500ms")
}

test "a flag can be taken back, and the button counts those that are left" {
  tab = open_tab("/")
  _ = open_panel(tab)
  expect tab.is_disabled(css("#a1"))
  wait(11s)
  expect tab.is_visible("Nothing was wrong")
  for place in ["a1", "b2", "c3", "b2"] { tab.click(css("#{place}")) }
  expect tab.is_visible("Report 2 gauges")
  expect tab.texts(css("#a1 .tag, #c3 .tag")) == ["Flagged", "Flagged"]
    and tab.count(css(".tag")) == 2
}

test "the review tags a miss and a false alarm on the right gauges" {
  tab = open_tab("/")
  sights = open_troubled_panel(tab)
  calm = sights.filter(sight => not sight.is_out())[0]
  report(tab, [calm])
  answer(tab, calm.value)
  for sight in sights {
    tags: List<Text> = if sight.is_out() {
      ["Missed"]
    } else if sight == calm {
      ["False alarm"]
    } else {
      []
    }

    expect tab.texts(css("#{sight.place} .tag")) == tags
  }

  expect heading(tab) == "{trouble_in(sights).size.with_noun("miss", "misses")} and 1 false alarm"
}

test "the review lists what each missed gauge read, and which limit it was past" {
  tab = open_tab("/")
  trouble = trouble_in(open_troubled_panel(tab))
  report(tab, [])
  lines = tab.texts(css(".findings li"))
  expect lines.size == trouble.size
  for index, sight in trouble {
    (side, limit) = if sight.value > sight.high {
      ("above", sight.high)
    } else {
      ("below", sight.low)
    }

    expect lines[index].starts_with("Missed: {sight.name} read {sight.value} ")
    expect lines[index].ends_with(", {side} its limit of {limit}.")
  }
}

test "a click that just misses the end of the glance doesn't report an empty panel" {
  tab = open_tab("/")
  _ = open_panel(tab)
  wait(10_100ms)
  tab.click(css(".proceed"))
  expect heading(tab) == "Which were out of range?"
}

test "a glance that's hidden is replaced by another, and isn't marked" {
  tab = open_tab("/")
  first = open_panel(tab)
  tab.hide()
  wait(1m)
  tab.show()
  expect heading(tab) == "You looked away" and tab.count(css(".needle")) == 0
  expect open_panel(tab) != first and tab.is_visible("Panel 1 of 8")
  expect tab.stored(:local, practice_key) is none
}

test "flags are kept while the tab is hidden" {
  tab = open_tab("/")
  _ = open_panel(tab)
  wait(11s)
  tab.click(css("#a1"))
  tab.hide()
  tab.show()
  expect tab.is_visible("Report 1 gauge")
}

test "bare dials have no bands and twice the time, and the choice is remembered" {
  tab = open_tab("/")
  expect tab.count(css(".band")) == 12
  tab.click("Bare dials")
  expect tab.count(css(".band, .limit-mark")) == 0
  tab.reload()
  _ = open_panel(tab)
  wait(19_950ms)
  expect heading(tab) == "Scan the panel" and tab.count(css(".band, .limit-mark")) == 0
  wait(100ms)
  expect heading(tab) == "Which were out of range?"
}

test "each key flags the gauge that's in its own row and column" {
  tab = open_tab("/")
  _ = open_panel(tab)
  wait(11s)
  for index, letter in "q w e r a s d f z x c v".words().list() {
    tab.press(letter)
    expect tab.count(css("#{places[index]} .tag")) == 1 and tab.count(css(".tag")) == index + 1
  }
}

test "a panel can be flagged and reported with the keys alone" {
  tab = open_tab("/")
  tab.press("enter")
  wait(2s)
  tab.press("q")
  wait(10s)
  expect tab.count(css(".tag")) == 0
  for letter in ["r", "s", "z", "s"] { tab.press(letter) }
  expect tab.texts(css("#a4 .tag, #c1 .tag")) == ["Flagged", "Flagged"]
    and tab.count(css(".tag")) == 2
  tab.press("enter")
  expect tab.is_focused(css("#reading"))
}
