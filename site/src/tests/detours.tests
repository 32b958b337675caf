// Only a glance is given up by looking away. Everything else waits just as it was left.
import test_tabs { BrowserTab, css, open_tab, wait }
import ./helpers/history { practice_key }
import ./helpers/operator { heading, open_panel, proceed, reach_question }

with test_tabs

test "a glance that's hidden is replaced by another, and isn't marked" {
  tab = open_tab("/")
  first = open_panel(tab)
  tab.hide()
  wait(1m)
  tab.show()
  expect heading(tab) == "You looked away" and tab.count(css(".needle")) == 0
  expect open_panel(tab) != first and tab.is_visible("Panel 1 of 8")
  expect tab.stored(:local, practice_key) is none
}

test "flags are kept while the tab is hidden" {
  tab = open_tab("/")
  _ = open_panel(tab)
  wait(11s)
  tab.click(css("#a1"))
  tab.hide()
  tab.show()
  expect tab.is_visible("Report 1 gauge")
}

test "opening the report gives up a glance, but not the flags that follow one" {
  tab = open_tab("/")
  _ = open_panel(tab)
  tab.click("Blind spots")
  wait(1m)
  tab.click("Drill")
  expect heading(tab) == "You looked away"

  _ = open_panel(tab)
  wait(11s)
  tab.press("q")
  tab.click("Blind spots")
  tab.press("w")
  tab.click("Drill")
  expect tab.is_visible("Report 1 gauge")
}

test "a reading that's been typed is still there after a look at the report" {
  tab = open_tab("/")
  _ = reach_question(tab)
  tab.type(css("#reading"), "12.5")
  tab.click("Blind spots")
  tab.click("Drill")
  expect tab.value(css("#reading")) == "12.5"
}

// All that the drill says, has called out and holds in its field.
fn state_of(tab: BrowserTab) -> List<Text> {
  typed = if tab.count(css("#reading")) > 0 { tab.value(css("#reading")) } else { "" }
  tab.texts(css(".mount, .summary, .desk")) + [typed]
}

fn expect_detours_to_change_nothing(tab: BrowserTab) {
  was = state_of(tab)
  tab.hide()
  wait(1m)
  tab.show()
  expect state_of(tab) == was

  tab.click("Blind spots")
  wait(1m)
  tab.click("Drill")
  expect state_of(tab) == was and tab.is_focused(css(".proceed, #reading"))
}

test "at each step of a round, leaving the drill and coming back changes nothing" {
  set_time_limit(240s)
  tab = open_tab("/")
  tab.click(css("#b2"))
  expect_detours_to_change_nothing(tab)

  for _ in 0..8 {
    sight = open_panel(tab)[5]
    proceed(tab)
    tab.click(css("#{sight.place}"))
    expect_detours_to_change_nothing(tab)

    proceed(tab)
    expect tab.value(css("#reading")) == ""
    expect_detours_to_change_nothing(tab)
    tab.type(css("#reading"), "{sight.value}")
    expect_detours_to_change_nothing(tab)

    tab.click("Check")
    expect tab.texts(css(".lesson h3")) == ["{sight.name}: read correctly"]
    expect_detours_to_change_nothing(tab)
  }

  proceed(tab)
  expect tab.is_visible("Round complete")
  expect_detours_to_change_nothing(tab)
}
