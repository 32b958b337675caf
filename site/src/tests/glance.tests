// How long a glance lasts, and what the dials show of their limits during it.
import test_tabs { css, open_tab, wait }
import ../rules/ladder { Level, Standing }
import ./helpers/eyes { attribute, only_text }
import ./helpers/history { History, open_with }
import ./helpers/operator { heading, open_panel }

with test_tabs

test "the needles show only for the length of the glance" {
  tab = open_tab("/")
  tab.click("Start a round")
  expect heading(tab) == "Get ready" and tab.count(css(".needle")) == 0
  wait(1200ms)
  expect heading(tab) == "Scan the panel" and tab.count(css(".needle")) == 12
  expect tab.texts(css(".countdown")) == ["10"]
  wait(9950ms)
  expect tab.count(css(".needle")) == 12 and tab.texts(css(".countdown")) == ["1"]
  wait(100ms)
  expect heading(tab) == "Which were out of range?" and tab.count(css(".needle")) == 0
}

test "each level's glance lasts as long as the page says it will" {
  set_time_limit(120s)
  level: Level = each(1..=10)
  usual_ms = [10_000, 9000, 8000, 7000, 6000, 5000, 4500, 4000, 3500, 3000][level - 1]
  is_bare = each(false, true)
  ms = if is_bare { usual_ms * 2 } else { usual_ms }
  tab = open_with(History { standing: Standing { level } })
  if is_bare { tab.click("Bare dials") }
  expect tab.is_visible("{F64(ms) / 1000.0} seconds a glance")

  tab.click("Start a round")
  wait(1200ms)
  expect only_text(tab, ".desk h2 + p").starts_with("You have {F64(ms) / 1000.0} seconds.")
  expect tab.count(css(".band")) == if is_bare or level > 5 { 0 } else { 12 }
  expect tab.count(css(".limit-mark")) == if is_bare or level <= 5 { 0 } else { 24 }
  wait(Duration.from_ms(ms - 50))
  expect tab.count(css(".needle")) == 12
  wait(100ms)
  expect tab.count(css(".needle")) == 0
}

test "the timer's bar burns for the length of the glance" {
  tab = open_with(History { standing: Standing { level: 7 } })
  tab.click("Start a round")
  wait(1200ms)
  expect attribute(tab, ".fuse", "style").contains(" 4500ms")
}

test "a click that just misses the end of the glance doesn't report an empty panel" {
  tab = open_tab("/")
  _ = open_panel(tab)
  wait(10_100ms)
  tab.click(css(".proceed"))
  expect heading(tab) == "Which were out of range?"
}

test "bare dials have no bands and twice the time, and the choice is remembered" {
  tab = open_tab("/")
  expect tab.count(css(".band")) == 12
  tab.click("Bare dials")
  expect tab.count(css(".band, .limit-mark")) == 0
  tab.reload()
  _ = open_panel(tab)
  wait(19_950ms)
  expect heading(tab) == "Scan the panel" and tab.count(css(".band, .limit-mark")) == 0
  wait(100ms)
  expect heading(tab) == "Which were out of range?"
}
