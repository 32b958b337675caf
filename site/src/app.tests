// The first screen, and the page as a whole. Every other subject has a file in tests/.
import test_tabs { css, open_tab, wait }
import ./tests/helpers/eyes { only_text, see_panel }
import ./tests/helpers/history { practice_key }

with test_tabs

test "the first screen has a dozen different gauges, and one is out of range" {
  sights = see_panel(open_tab("/"))
  expect Set.of(sights.map(sight => sight.name)).size == 12
  expect sights.count(sight => sight.is_out()) == 1
}

test "the warm-up says whether each gauge is the one, and records nothing" {
  tab = open_tab("/")
  for sight in see_panel(tab) {
    tab.click(css("#{sight.place}"))
    verdict = if sight.is_out() { "That's the one." } else { "Not that one." }
    expect only_text(tab, ".try-it").starts_with("{verdict} {sight.name} reads ")
  }

  expect tab.stored(:local, practice_key) is none
}

test "random clicks, keys and reloads never break the page" {
  set_time_limit(120s)
  tab = open_tab("/")
  for _ in 0..25 {
    tab.run_random_steps(4)
    wait(2s)
  }
}
