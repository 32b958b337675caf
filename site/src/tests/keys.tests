import test_tabs { css, open_tab, wait }
import ./operator { open_panel }

with test_tabs

test "after a click and a letter, Enter reports both gauges" {
  tab = open_tab("/")
  _ = open_panel(tab)
  wait(11s)
  tab.click(css("#b2"))
  tab.press("q")
  tab.press("enter")
  expect tab.count(css(".tag")) == 2 and tab.is_focused(css("#reading"))
}
