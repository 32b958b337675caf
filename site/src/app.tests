import test_tabs { open_tab }
import ./tests/eyes { see_panel }

with test_tabs

test "the first screen has a dozen different gauges, and one is out of range" {
  sights = see_panel(open_tab("/"))
  expect Set.of(sights.map(sight => sight.name)).size == 12
  expect sights.count(sight => sight.is_out()) == 1
}
