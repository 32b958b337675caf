import test_tabs { BrowserTab, css }
import ./history { open_with_text }
import ./operator { open_panel, report }

with test_tabs

fn keys_holding(tab: BrowserTab, text: Str) -> List<Text> {
  tab.stored_keys(:local).filter(key => (tab.stored(:local, key) else "").contains(text))
}

fn play_and_ask_to_erase(tab: BrowserTab) {
  _ = open_panel(tab)
  report(tab, [])
  tab.click("Blind spots")
  tab.click("Erase my record")
}

test "erasing removes the copy of a record that couldn't be read, after a yes" {
  tab = open_with_text("not a record")
  play_and_ask_to_erase(tab)
  tab.click("Cancel")
  expect keys_holding(tab, "not a record") == ["gauge-round-glances.unread"]
  tab.click("Erase my record")
  tab.click("Erase")
  expect keys_holding(tab, "not a record") == []
}
