import test_tabs { css, open_tab }
import ./operator { open_panel }

with test_tabs

test "the whole panel is on the screen during a glance, in four columns" {
  set_time_limit(120s)
  (width, height) = each((360, 640), (844, 390), (820, 1100), (1280, 720))
  tab = open_tab("/")
  tab.resize(width, height)
  _ = open_panel(tab)
  board = tab.bounding_box(css(".board"))
  expect board.y >= 0.0 and board.y + board.height <= F64(height)
  expect tab.bounding_box(css("#a1")).y == tab.bounding_box(css("#a4")).y
  expect not tab.overflows_horizontally(css("html"))
}
