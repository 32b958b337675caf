// What saving a changed setup does to the records, and to a round in play.
import test_tabs { BrowserTab, css, open_tab }
import ../rules/samples { plant_lines }
import ./helpers/eyes { only_text, tags_on }
import ./helpers/fitter {
  both_records, open_form, open_panel_with, open_plant, paste, save_change, saved_lines,
  toggle_tags,
}
import ./helpers/history { neglect_of, open_with_records, plant_key, save_plant, setup_key }
import ./helpers/operator { answer, heading, open_panel, play_without_flags, proceed, report }

with test_tabs

const not_counted =
  "This panel doesn't count, since a new face or scale has restarted the plant's record."

fn is_asking(tab: BrowserTab) -> Bool { tab.is_visible("Restart the plant's record?") }

fn restart(tab: BrowserTab, end: Str) {
  save_change(tab, "a2", "End", end)
  tab.click("Save and restart")
}

test "a new name, unit or limit keeps the record, and past panels keep their marks" {
  (label, text) = each(("Name", "Haze"), ("Unit", ""), ("Low limit", "10"), ("High limit", "40"))
  tab = open_with_records(2)
  save_change(tab, "a2", label, text)
  expect not is_asking(tab) and only_text(tab, ".save-status") == "Saved."
  expect both_records() == [("Level 3", 2), ("Level 2", 7)]
  tab.click("Blind spots")
  expect only_text(tab, "#spot-a2 small") == "missed 1 of 2"
}

test "a new face or scale asks first, and restarts only the plant's record" {
  set_time_limit(120s)
  changed =
    each("fan,0,50,2,", "round,10,50,2,", "round,0,60,2,", "round,0,50,2.5,", "round,10,60,2,")
  lines = plant_lines.replace("round,0,50,2,", changed)
  tab = open_with_records(2)
  open_form(tab)
  paste(tab, lines)
  tab.click("Save")
  expect is_asking(tab)
  tab.click("Cancel")
  expect saved_lines() == plant_lines and both_records() == [("Level 3", 2), ("Level 2", 7)]
  expect only_text(tab, ".save-status") == "These changes aren't saved."

  tab.click("Save")
  tab.click("Save and restart")
  expect saved_lines() == lines and both_records() == [("Level 1", 0), ("Level 2", 7)]
  expect not (tab.stored(:local, plant_key) else "").contains("findings")
}

test "a panel is marked by the limits that it showed, and its round keeps them" {
  set_time_limit(240s)
  (tab, other) = (open_plant(), open_tab("/"))
  history = neglect_of(:a2)
  save_plant(tab, history)
  sight = open_panel_with(tab, "a2", value: 36.0)
  save_change(other, "a2", "High limit", "40")
  expect not is_asking(other)
  report(tab, [sight])
  answer(tab, 36.0)
  expect heading(tab) == "Caught, and read correctly"
  expect both_records()[0].1 == history.entries.size + 1

  for _ in 0..7 {
    _ = open_panel(tab)
    expect only_text(tab, "#a2 .limits b") == "max 30"
    report(tab, [])
  }

  proceed(tab)
  _ = open_panel(tab)
  expect only_text(tab, "#a2 .limits b") == "max 40"
}

test "a gauge that another tab tags is still caught, and keeps its needle until the next round" {
  set_time_limit(240s)
  (tab, other) = (open_plant(), open_tab("/"))
  history = neglect_of(:a2)
  save_plant(tab, history)
  sight = open_panel_with(tab, "a2", value: 36.0)
  toggle_tags(other, ["a2"])
  expect not is_asking(other)
  report(tab, [sight])
  answer(tab, 36.0)
  expect heading(tab) == "Caught, and read correctly"
  other.click("Blind spots")
  expect other.texts(css("#spot-a2 small")) == ["missed 9 of 10", "out of service"]

  for _ in 0..7 {
    expect open_panel(tab).size == 12 and tab.count(css("#a2 .needle")) == 1
    report(tab, [])
  }

  proceed(tab)
  _ = open_panel(tab)
  expect tags_on(tab) == ["a2"] and tab.count(css("#a2 .needle")) == 0
}

test "a gauge that another tab untags can't be flagged for the rest of the round" {
  (tab, other) = (open_with_records(2), open_tab("/"))
  toggle_tags(other, ["a2"])
  _ = open_panel(tab)
  toggle_tags(other, ["a2"])
  for _ in 0..2 {
    proceed(tab)
    tab.press("w")
    expect tab.is_visible("Nothing was wrong") and tags_on(tab) == ["a2"]
    proceed(tab)
    _ = open_panel(tab)
  }

  expect both_records().map(it => it.1) == [4, 7]
}

test "after a restart, the rest of a round in play counts nowhere, and says so" {
  set_time_limit(120s)
  (tab, other) = (open_with_records(2), open_tab("/"))
  _ = open_panel(tab)
  restart(other, "60")
  for number in 1..=8 {
    if number > 1 { _ = open_panel(tab) }
    report(tab, [])
    expect only_text(tab, ".level-news") == not_counted and tab.count(css("#a2 .tick")) == 26
  }

  expect both_records() == [("Level 1", 0), ("Level 2", 7)]
  proceed(tab)
  expect only_text(tab, ".journey").ends_with("so this round isn't in it.")
  play_without_flags(tab)
  expect tab.count(css("#a2 .tick")) == 31 and both_records() == [("Level 1", 1), ("Level 2", 7)]
}

test "going back to the old scale brings back neither its record nor its round" {
  tab = open_with_records(2)
  _ = open_panel(tab)
  proceed(tab)
  for end in ["60", "50"] { restart(tab, end) }
  tab.click("Drill")
  proceed(tab)
  expect only_text(tab, ".level-news") == not_counted
  expect both_records() == [("Level 1", 0), ("Level 2", 7)]
}

test "a tab that hasn't heard of a restart neither adds to the new record nor saves unasked" {
  tab = open_with_records(2)
  _ = open_panel(tab)
  proceed(tab)
  text = (tab.stored(:local, setup_key) else "")
    .replace("0,50,2", "0,60,2")
    .replace(`"restarts":0`, `"restarts":1`)
  tab.store(:local, setup_key, text, is_heard: false)
  if each(true, false) {
    proceed(tab)
    expect only_text(tab, ".level-news") == not_counted
  } else {
    save_change(tab, "a1", "Name", "Intake flow")
    expect is_asking(tab)
  }
}

test "two tabs that save the same new scale restart the record once" {
  (tab, other) = (open_with_records(2), open_tab("/"))
  save_change(tab, "a2", "End", "60")
  restart(other, "60")
  other.click("Drill")
  play_without_flags(other)
  tab.click("Save and restart")
  expect both_records() == [("Level 1", 1), ("Level 2", 7)]
}

test "a practice round goes on through the first save and a restart, and counts" {
  tab = open_tab("/")
  _ = open_panel(tab)
  restart(open_plant(), "60")
  report(tab, [])
  expect open_panel(tab).any(sight => sight.name == "Sludge bed")
  expect both_records() == [("Level 1", 0), ("Level 1", 1)]
}
