import test_tabs { css, open_tab }
import ./tests/helpers/eyes { only_text, see_panel }
import ./tests/helpers/history { practice_key }

with test_tabs

test "the first screen has a dozen different gauges, and one is out of range" {
  sights = see_panel(open_tab("/"))
  expect Set.of(sights.map(sight => sight.name)).size == 12
  expect sights.count(sight => sight.is_out()) == 1
}

test "the warm-up says whether each gauge is the one, and records nothing" {
  tab = open_tab("/")
  for sight in see_panel(tab) {
    tab.click(css("#{sight.place}"))
    verdict = if sight.is_out() { "That's the one." } else { "Not that one." }
    expect only_text(tab, ".try-it").starts_with("{verdict} {sight.name} reads ")
  }

  expect tab.stored(:local, practice_key) is none
}
