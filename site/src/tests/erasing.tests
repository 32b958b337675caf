// Erase my record: what it asks, what it removes and what it keeps.
import test_tabs { BrowserTab, css, open_tab, role }
import ../rules/ladder { Standing }
import ../rules/samples { plant_entry, plant_lines }
import ./helpers/eyes { only_text }
import ./helpers/fitter {
  both_records, choose, fail_to_restart, open_panel_with, open_plant, record_of, saved_lines,
}
import ./helpers/history {
  History, one_panel, open_with, open_with_text, plant_key, practice_key, save, save_plant,
  seven_panels,
}
import ./helpers/operator { level, open_panel, play_without_flags, report }

with test_tabs

fn keys_holding(tab: BrowserTab, text: Str) -> List<Text> {
  tab.stored_keys(:local).filter(key => (tab.stored(:local, key) else "").contains(text))
}

fn play_and_ask_to_erase(tab: BrowserTab) {
  play_without_flags(tab)
  tab.click("Blind spots")
  tab.click("Erase my record")
}

fn erase(tab: BrowserTab) {
  tab.click("Blind spots")
  tab.click("Erase my record")
  expect tab.has_text(role(:dialog), "This erases both records")
  tab.click("Erase")
}

test "erasing needs a yes, and ends the round that was under way" {
  tab = open_with(seven_panels())
  play_without_flags(tab)
  tab.click("Blind spots")
  tab.click("Erase my record")
  tab.click("Cancel")
  expect tab.is_visible("From your last 8 panels")

  tab.click("Erase my record")
  tab.click("Erase")
  tab.click("Go to the drill")
  expect level(tab) == "Level 1" and tab.is_visible("Start a round")
  _ = open_panel(tab)
  expect tab.is_visible("Panel 1 of 8")
}

test "erasing removes the copy of a record that couldn't be read, after a yes" {
  tab = open_with_text("not a record")
  play_and_ask_to_erase(tab)
  tab.click("Cancel")
  expect keys_holding(tab, "not a record") == ["{practice_key}.unread"]
  tab.click("Erase my record")
  tab.click("Erase")
  expect keys_holding(tab, "not a record") == []
}

// The second is readable, but has a field that this page doesn't know, as a later one's might.
const old_records: List<Text> = ["Ines, damaged", `{"operator":"Ines"}`]

type Arrival = before_the_panel | while_asking | unheard_while_asking

test "however an old record came to be there, erasing leaves nothing of it" {
  set_time_limit(120s)
  (text, arrival, is_full) = (each(old_records), each(Arrival.all), each(false, true))
  tab = open_with_text(if arrival == :before_the_panel { text } else { "\{}" })
  tab.store(:local, "{practice_key}-club", "another page's")
  if arrival == :before_the_panel { tab.set_storage_full(is_full) }
  play_and_ask_to_erase(tab)
  if arrival != :before_the_panel {
    tab.store(:local, practice_key, text, is_heard: arrival == :while_asking)
    tab.set_storage_full(is_full)
  }

  expect keys_holding(tab, "Ines") != []
  tab.click("Erase")
  expect keys_holding(tab, "Ines") == [] and keys_holding(tab, "findings") == []
  expect keys_holding(tab, "another page's") == ["{practice_key}-club"]
  expect tab.is_visible("Nothing to show yet") and tab.count(css(".lost-record")) == 0
}

test "erasing keeps the choice of bare dials" {
  tab = open_with_text("not a record")
  tab.click("Bare dials")
  play_and_ask_to_erase(tab)
  tab.click("Erase")
  tab.reload()
  expect tab.is_checked("Bare dials") and tab.count(css(".lost-record")) == 0
}

// Level 4 and twenty panels, in the words that the page saved before it had a plant.
fn old_record() -> Text {
  lines = (one_panel.utf8() else panic("it's text")).lines()
  panel = lines[1..lines.size - 1].join("")
  lines[0].replace(`"level":1`, `"level":4`)
    + List.filled(20, panel).join(",")
    + lines[lines.size - 1]
}

test "the plant's misses are its own, and erasing keeps only the setup and the choice" {
  set_time_limit(240s)
  open_tab("/").store(:local, practice_key, old_record())
  tab = open_plant()
  expect level(tab) == "Level 1"
  for _ in 0..3 {
    _ = open_panel_with(tab, "c4")
    report(tab, [])
  }

  tab.click("Blind spots")
  expect tab.texts(css(".advice li"))
    == ["Look at the bottom right corner (Outlet pH). You missed trouble there 3 times in 3."]
  expect tab.stored(:local, practice_key) == old_record()
  expect both_records() == [("Level 1", 3), ("Level 4", 20)]

  erase(tab)
  expect both_records() == [("Level 1", 0), ("Level 1", 0)] and saved_lines() == plant_lines
  tab.click("Drill")
  expect tab.is_checked(role(:radio, "My plant")) and only_text(tab, "#a1 .name") == "Raw flow"
}

test "either record can be erased while the other, empty one is chosen" {
  tab = open_plant()
  if each(true, false) {
    save(tab, seven_panels())
  } else {
    save_plant(tab, History { standing: Standing { level: 3 }, entries: [plant_entry([], [])] })
    choose(tab, "Practice panel")
  }

  tab.click("Bare dials")
  was_plant = tab.is_checked(role(:radio, "My plant"))
  erase(tab)
  expect not tab.is_visible("Erase my record")
    and both_records() == [("Level 1", 0), ("Level 1", 0)]
  tab.reload()
  expect tab.is_checked(role(:radio, "My plant")) == was_plant and tab.is_checked("Bare dials")
}

test "erasing leaves no copy of the plant's record, and keeps the setup even if storage is full" {
  tab = open_plant()
  tab.store(:local, plant_key, each("Ines, damaged", `{"operator":"Ines"}`))
  play_without_flags(tab)
  expect tab.stored_keys(:local).any(key => (tab.stored(:local, key) else "").contains("Ines"))
  tab.set_storage_full(each(false, true))
  erase(tab)
  kept = tab.stored_keys(:local).filter_map(key => tab.stored(:local, key)).join(" ")
  expect not kept.contains("Ines")
    and not kept.contains("findings")
    and saved_lines() == plant_lines
}

test "a plant's panel that was open in another tab is recorded after an erase" {
  (tab, other) = (open_plant(), open_tab("/"))
  save(tab, seven_panels())
  _ = open_panel(tab)
  erase(other)
  report(tab, [])
  expect both_records() == [("Level 1", 1), ("Level 1", 0)]
}

test "erasing forgets the panels of a scale that couldn't be saved too" {
  tab = open_plant()
  fail_to_restart(tab)
  play_without_flags(tab)
  tab.click("Blind spots")
  tab.click("Erase my record")
  tab.click("Erase")
  expect record_of(tab) == ("Level 1", 0)
}
