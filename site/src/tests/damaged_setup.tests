// A saved setup that can't be read, or breaks a rule.
import json
import test_tabs { css, open_tab, role }
import ../rules/samples { plant_lines }
import ./helpers/eyes { only_text }
import ./helpers/fitter {
  both_records, field, open_form, open_plant, paste, record_of, save_change, saved_lines,
}
import ./helpers/history { open_with_records, setup_key }
import ./helpers/operator { open_panel, report }
import ./helpers/warnings { every_screen, screens_that_tell }

with test_tabs

fn saved_as(lines: Str) -> Text { "\{\"lines\":{json.quote(lines)}}" }

test "a setup that's unreadable or breaks a rule is never dealt, and every screen says so" {
  set_time_limit(240s)
  text = each(
    "not a setup",
    "\{}",
    saved_as(""),
    saved_as(plant_lines.lines()[1..].join("\n")),
    saved_as(plant_lines.replace("6.5,8.5", "6.7,7.5")),
    saved_as(plant_lines.replace("Inlet pH", "outlet PH")),
    saved_as(plant_lines.replace("\n", ",out\n")),
  )
  tab = open_with_records(1)
  tab.store(:local, setup_key, text)
  if each(false, true) { tab.reload() }
  expect screens_that_tell(tab, :broken_setup) == every_screen and tab.count(role(:radio)) == 0
  expect tab.texts(css("#board .name")).has("Sludge bed") and record_of(tab) == ("Level 2", 7)
  expect open_panel(tab).any(sight => sight.name == "Sludge bed")
  report(tab, [])
  expect record_of(tab).1 == 8 and screens_that_tell(tab, :broken_setup) == every_screen
}

test "nothing is said if there's no setup, or a good one" {
  tab = open_tab("/")
  expect screens_that_tell(tab, :broken_setup) == []
  tab.store(:local, setup_key, saved_as(plant_lines))
  expect screens_that_tell(tab, :broken_setup) == [] and only_text(tab, "#a1 .name") == "Raw flow"
}

test "a setup that breaks a rule can be mended in the form, and its record is still there" {
  tab = open_with_records(1)
  tab.store(:local, setup_key, saved_as(plant_lines.replace("6.5,8.5", "6.5,85")))
  open_form(tab)
  expect tab.value(field("c4", "High limit")) == "85"
  save_change(tab, "c4", "High limit", "8.5")
  expect screens_that_tell(tab, :broken_setup) == []
    and both_records() == [("Level 3", 1), ("Level 2", 7)]
}

test "so can one that was saved when a name could be invisible" {
  tab = open_with_records(1)
  tab.store(:local, setup_key, saved_as(plant_lines.replace("Raw flow", "\u{200b}")))
  open_form(tab)
  expect tab.texts(css(".reason")) == ["It needs a name."]
  save_change(tab, "a1", "Name", "Raw flow")
  expect saved_lines() == plant_lines and both_records() == [("Level 3", 1), ("Level 2", 7)]
}

test "other scales in place of an unreadable setup are asked about, as ever" {
  tab = open_with_records(1)
  tab.store(:local, setup_key, "not a setup")
  tab.reload()
  open_form(tab)
  tab.click("Save")
  tab.click("Save and restart")
  expect screens_that_tell(tab, :broken_setup) == []
    and both_records() == [("Level 1", 0), ("Level 2", 7)]
}

test "a round in play goes on, and counts, if the saved setup is damaged meanwhile" {
  tab = open_plant()
  _ = open_panel(tab)
  tab.store(:local, setup_key, "not a setup")
  report(tab, [])
  expect open_panel(tab)[0].name == "Raw flow"
  open_form(tab)
  paste(tab, plant_lines)
  tab.click("Save")
  expect both_records() == [("Level 1", 1), ("Level 1", 0)]
}
