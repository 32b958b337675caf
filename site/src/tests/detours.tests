// Only a glance is given up by looking away. Everything else waits just as it was left.
import test_tabs { BrowserTab, css, open_tab, wait }
import ./helpers/operator { open_panel, proceed }

with test_tabs

// All that the drill says, has tagged and holds in its field.
fn state_of(tab: BrowserTab) -> List<Text> {
  typed = if tab.count(css("#reading")) > 0 { tab.value(css("#reading")) } else { "" }
  tab.texts(css(".mount, .summary, .desk")) + [typed]
}

fn expect_detours_to_change_nothing(tab: BrowserTab) {
  was = state_of(tab)
  tab.hide()
  wait(1m)
  tab.show()
  expect state_of(tab) == was

  tab.click("Blind spots")
  wait(1m)
  tab.click("Drill")
  expect state_of(tab) == was and tab.is_focused(css(".proceed, #reading"))
}

test "at each step of a round, leaving the drill and coming back changes nothing" {
  set_time_limit(240s)
  tab = open_tab("/")
  tab.click(css("#b2"))
  expect_detours_to_change_nothing(tab)

  for _ in 0..8 {
    sight = open_panel(tab)[5]
    proceed(tab)
    tab.click(css("#{sight.place}"))
    expect_detours_to_change_nothing(tab)

    proceed(tab)
    expect tab.value(css("#reading")) == ""
    expect_detours_to_change_nothing(tab)
    tab.type(css("#reading"), "{sight.value}")
    expect_detours_to_change_nothing(tab)

    tab.click("Check")
    expect tab.texts(css(".lesson h3")) == ["{sight.name}: read correctly"]
    expect_detours_to_change_nothing(tab)
  }

  proceed(tab)
  expect tab.is_visible("Round complete")
  expect_detours_to_change_nothing(tab)
}
