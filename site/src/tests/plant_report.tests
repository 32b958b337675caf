// Blind spots, once there are two records.
import test_tabs { BrowserTab, css, open_tab, role, wait }
import ../rules/ladder { Standing }
import ../rules/marking { Answer }
import ../rules/samples { plant_entry, plant_lines }
import ./helpers/eyes { only_text }
import ./helpers/fitter {
  both_records, choose, open_panel_with, open_plant, save_change, saved_lines,
}
import ./helpers/history { History, plant_key, practice_key, save, save_plant, seven_panels }
import ./helpers/operator { level, open_panel, play_without_flags, report }

with test_tabs

const one_panel: [u8] = embed "one_panel.json"

// Level 4 and twenty panels, in the words that the page saved before it had a plant.
fn old_record() -> Text {
  lines = (one_panel.utf8() else panic("it's text")).lines()
  panel = lines[1..lines.size - 1].join("")
  lines[0].replace(`"level":1`, `"level":4`)
    + List.filled(20, panel).join(",")
    + lines[lines.size - 1]
}

fn erase(tab: BrowserTab) {
  tab.click("Blind spots")
  tab.click("Erase my record")
  expect tab.has_text(role(:dialog), "This erases both records")
  tab.click("Erase")
}

test "the plant's misses are its own, and erasing keeps only the setup and the choice" {
  set_time_limit(240s)
  open_tab("/").store(:local, practice_key, old_record())
  tab = open_plant()
  expect level(tab) == "Level 1"
  for _ in 0..3 {
    _ = open_panel_with(tab, "c4")
    report(tab, [])
  }

  tab.click("Blind spots")
  expect tab.texts(css(".advice li"))
    == ["Look at the bottom right corner (Outlet pH). You missed trouble there 3 times in 3."]
  expect tab.stored(:local, practice_key) == old_record()
  expect both_records() == [("Level 1", 3), ("Level 4", 20)]

  erase(tab)
  expect both_records() == [("Level 1", 0), ("Level 1", 0)] and saved_lines() == plant_lines
  tab.click("Drill")
  expect tab.is_checked(role(:radio, "My plant")) and only_text(tab, "#a1 .name") == "Raw flow"
}

test "the report says whose record it is, and only the plant's map has names" {
  tab = open_plant()
  save(tab, seven_panels())
  misread = plant_entry([:a2], [:a2, :a1], answer: Answer { place: :a2, amount: 3300 })
  save_plant(tab, History { entries: List.filled(3, plant_entry([:c4], [])) + [misread] })
  save_change(tab, "c4", "Name", "Final pH")
  tab.click("Blind spots")
  expect tab.texts(css(".whose b, .report > h2")) == ["My plant", "From your last 4 panels"]
  expect tab.texts(css(".map .gauge-name"))
    == plant_lines.replace("Outlet", "Final").lines().map(line => Text(line.cut(',').0))
  expect tab.texts(css(".advice b")) == ["Look at the bottom right corner (Final pH)."]
  expect [1, 2, 3].map(row => tab.texts(css("tbody tr:nth-child({row}) :is(th, td)")).join("|"))
    == ["Final pH|0.2 pH|3|3|0|0|0", "Raw flow|100 m³/h|0|0|0|0|1", "Raw turbidity|2 NTU|1|0|1|1|0"]

  tab.click("Drill")
  choose(tab, "Practice panel")
  tab.click("Blind spots")
  expect tab.texts(css(".whose b, .report > h2")) == ["Practice panel", "From your last 7 panels"]
  expect tab.count(css(".gauge-name")) == 0 and only_text(tab, "#spot-c4 small") == "missed 2 of 3"
}

test "on the plant too, a zone is named only when no place is, and guesses age old panels out" {
  tab = open_plant()
  missed = [plant_entry([:a1], []), plant_entry([:a4], []), plant_entry([:c4], [])]
  guesses = List.filled(117, plant_entry([:b2], [:b2, :a1, :a2, :a3]))
  save_plant(tab, History { entries: missed + guesses })
  tab.click("Blind spots")
  expect tab.texts(css(".advice b")) == ["Look at the corners of the panel."]

  tab.click("Drill")
  report(tab, open_panel(tab))
  wait(1s)
  tab.click("I didn't read it")
  tab.click("Blind spots")
  expect tab.texts(css(".report > h2, .advice b"))
    == ["From your last 120 panels", "No blind spot stands out yet."]
}

test "either record can be erased while the other, empty one is chosen" {
  tab = open_plant()
  if each(true, false) {
    save(tab, seven_panels())
  } else {
    save_plant(tab, History { standing: Standing { level: 3 }, entries: [plant_entry([], [])] })
    choose(tab, "Practice panel")
  }

  tab.click("Bare dials")
  was_plant = tab.is_checked(role(:radio, "My plant"))
  erase(tab)
  expect not tab.is_visible("Erase my record")
    and both_records() == [("Level 1", 0), ("Level 1", 0)]
  tab.reload()
  expect tab.is_checked(role(:radio, "My plant")) == was_plant and tab.is_checked("Bare dials")
}

test "erasing leaves no copy of the plant's record, and keeps the setup even if storage is full" {
  tab = open_plant()
  tab.store(:local, plant_key, each("Ines, damaged", `{"operator":"Ines"}`))
  play_without_flags(tab)
  expect tab.stored_keys(:local).any(key => (tab.stored(:local, key) else "").contains("Ines"))
  tab.set_storage_full(each(false, true))
  erase(tab)
  kept = tab.stored_keys(:local).filter_map(key => tab.stored(:local, key)).join(" ")
  expect not kept.contains("Ines")
    and not kept.contains("findings")
    and saved_lines() == plant_lines
}

test "a plant's panel that was open in another tab is recorded after an erase" {
  (tab, other) = (open_plant(), open_tab("/"))
  save(tab, seven_panels())
  _ = open_panel(tab)
  erase(other)
  report(tab, [])
  expect both_records() == [("Level 1", 1), ("Level 1", 0)]
}
