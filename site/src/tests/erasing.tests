import test_tabs { BrowserTab, css }
import ./helpers/history { open_with_text, practice_key }
import ./helpers/operator { play_without_flags }

with test_tabs

fn keys_holding(tab: BrowserTab, text: Str) -> List<Text> {
  tab.stored_keys(:local).filter(key => (tab.stored(:local, key) else "").contains(text))
}

fn play_and_ask_to_erase(tab: BrowserTab) {
  play_without_flags(tab)
  tab.click("Blind spots")
  tab.click("Erase my record")
}

test "erasing removes the copy of a record that couldn't be read, after a yes" {
  tab = open_with_text("not a record")
  play_and_ask_to_erase(tab)
  tab.click("Cancel")
  expect keys_holding(tab, "not a record") == ["{practice_key}.unread"]
  tab.click("Erase my record")
  tab.click("Erase")
  expect keys_holding(tab, "not a record") == []
}

// The second is readable, but has a field that this page doesn't know, as a later one's might.
const old_records: List<Text> = ["Ines, damaged", `{"operator":"Ines"}`]

type Arrival = before_the_panel | while_asking | unheard_while_asking

test "however an old record came to be there, erasing leaves nothing of it" {
  set_time_limit(120s)
  (text, arrival, is_full) = (each(old_records), each(Arrival.all), each(false, true))
  tab = open_with_text(if arrival == :before_the_panel { text } else { "\{}" })
  tab.store(:local, "{practice_key}-club", "another page's")
  if arrival == :before_the_panel { tab.set_storage_full(is_full) }
  play_and_ask_to_erase(tab)
  if arrival != :before_the_panel {
    tab.store(:local, practice_key, text, is_heard: arrival == :while_asking)
    tab.set_storage_full(is_full)
  }

  expect keys_holding(tab, "Ines") != []
  tab.click("Erase")
  expect keys_holding(tab, "Ines") == [] and keys_holding(tab, "findings") == []
  expect keys_holding(tab, "another page's") == ["{practice_key}-club"]
  expect tab.is_visible("Nothing to show yet") and tab.count(css(".lost-record")) == 0
}

test "erasing keeps the choice of bare dials" {
  tab = open_with_text("not a record")
  tab.click("Bare dials")
  play_and_ask_to_erase(tab)
  tab.click("Erase")
  tab.reload()
  expect tab.is_checked("Bare dials") and tab.count(css(".lost-record")) == 0
}
