// What's kept when the browser has no room for a save. notices.tests has how the page says so.
import random
import test_tabs { BrowserTab, css, open_tab, role, wait }
import ../rules/ladder { Standing }
import ../rules/samples { plant_lines }
import ./helpers/eyes { only_text }
import ./helpers/fitter {
  both_records, choose, fail_to_restart, field, not_saved, open_form, open_plant, paste, record_of,
  save_change, saved_lines,
}
import ./helpers/history { History, open_with, open_with_records }
import ./helpers/operator {
  answer, asked_about, level, open_panel, play_without_flags, proceed, report,
}

with test_tabs

test "when storage is full, the review and the level agree" {
  tab = open_with(History { standing: Standing { level: 4 } })
  tab.set_storage_full(true)
  sights = open_panel(tab)
  report(tab, sights)
  answer(tab, asked_about(tab, sights).value)
  expect level(tab) == "Level 3"
  expect tab.texts(css(".level-news")) == ["Down to level 3. The glance lengthens to 8 seconds."]
}

test "a setup that the browser had no room for isn't said to be saved" {
  tab = open_plant()
  tab.set_storage_full(true)
  save_change(tab, "a1", "Name", "Intake flow")
  expect only_text(tab, ".save-status").starts_with("This browser couldn't save the setup")
}

test "a new scale that the browser couldn't save costs no record" {
  tab = open_with_records(2)
  fail_to_restart(tab)
  tab.reload()
  expect saved_lines() == plant_lines and both_records() == [("Level 3", 2), ("Level 2", 7)]
}

test "panels on a scale that couldn't be saved count in their tab, and cost the saved one nothing" {
  set_time_limit(120s)
  tab = open_with_records(7)
  fail_to_restart(tab)
  count = each(1, 8)
  for _ in 0..count {
    _ = open_panel(tab)
    expect tab.count(css("#a2 .tick")) == 31
    report(tab, [])
  }

  expect record_of(tab) == ("Level 1", count)
  tab.reload()
  expect saved_lines() == plant_lines and record_of(tab) == ("Level 3", 7)

  save_change(tab, "a2", "End", "60")
  tab.click("Save and restart")
  expect both_records()[0] == ("Level 1", 0)
}

test "going back to the saved scale asks nothing, and has its record" {
  tab = open_with_records(7)
  fail_to_restart(tab)
  play_without_flags(tab)
  save_change(tab, "a2", "End", "50")
  expect only_text(tab, ".save-status") == "Saved." and both_records()[0] == ("Level 3", 7)
}

test "saving that scale once there's room asks again, and then restarts the record" {
  tab = open_with_records(7)
  fail_to_restart(tab)
  play_without_flags(tab)
  open_form(tab)
  tab.click("Save")
  expect kept() == Kept { end: "50", level: "Level 3", panels: 7 }
  tab.click("Save and restart")
  expect only_text(tab, ".save-status") == "Saved." and record_of(tab) == ("Level 1", 0)
  expect kept() == Kept { end: "60", level: "Level 1", panels: 0 }
}

test "choosing a panel doesn't save that scale" {
  tab = open_with_records(7)
  fail_to_restart(tab)
  choose(tab, "Practice panel")
  expect tab.texts(css("#board .name")).has("Sludge bed")
  choose(tab, "My plant")
  expect only_text(tab, "#a2 text:last-of-type") == "60"
  expect kept() == Kept { end: "50", level: "Level 3", panels: 7 }
}

test "a round on the saved scale goes on counting, and so does one with an unsaved name" {
  tab = open_with_records(7)
  if each(true, false) {
    _ = open_panel(tab)
    fail_to_restart(tab)
  } else {
    tab.set_storage_full(true)
    save_change(tab, "a1", "Name", "Intake flow")
    tab.set_storage_full(false)
    tab.click("Drill")
  }

  play_without_flags(tab)
  expect kept().panels == 8
}

test "a tab that couldn't save a name leaves alone the record of another tab's new scale" {
  set_time_limit(120s)
  (tab, other) = (open_with_records(7), open_tab("/"))
  tab.set_storage_full(true)
  save_change(tab, "a1", "Name", "Intake flow")
  tab.set_storage_full(false)
  save_change(other, "a2", "End", "60")
  other.click("Save and restart")
  for player in [other, tab] {
    player.click("Drill")
    play_without_flags(player)
  }

  expect kept() == Kept { end: "60", level: "Level 1", panels: 1 }
}

test "a choice that's made on an unsaved setup is saved along with that setup" {
  set_time_limit(120s)
  tab = open_with_records(7)
  tab.set_storage_full(true)
  save_change(tab, "a1", "Name", "Intake flow")
  tab.set_storage_full(false)
  tab.click("Drill")
  choose(tab, "Practice panel")
  early = open_tab("/")
  expect early.is_checked(role(:radio, "My plant")) and only_text(early, "#a1 .name") == "Raw flow"

  open_form(tab)
  tab.click("Save")
  expect only_text(tab, ".save-status") == "Saved."
  late = open_tab("/")
  expect late.is_checked(role(:radio, "Practice panel"))
  choose(late, "My plant")
  expect only_text(late, "#a1 .name") == "Intake flow" and record_of(late) == ("Level 3", 7)
}

test "a second scale that couldn't be saved restarts the first one's record, and ends its round" {
  set_time_limit(120s)
  tab = open_with_records(7)
  fail_to_restart(tab)
  for _ in 0..2 { play_without_flags(tab) }
  expect record_of(tab).1 == 2
  fail_to_restart(tab, end: "40")
  expect record_of(tab).1 == 0
  play_without_flags(tab)
  expect only_text(tab, ".level-news").starts_with("This panel doesn't count")
  tab.reload()
  expect kept() == Kept { end: "50", level: "Level 3", panels: 7 }
}

test "a first setup that couldn't be saved is gone after a reload, but its panels wait for it" {
  set_time_limit(120s)
  tab = open_tab("/")
  open_form(tab)
  paste(tab, plant_lines)
  tab.set_storage_full(true)
  tab.click("Save")
  tab.set_storage_full(false)
  expect only_text(tab, ".save-status") == not_saved
  tab.click("Drill")
  expect open_panel(tab).map(it => it.name) == plant_lines.lines().map(it => Text(it.cut(',').0))
  report(tab, [])

  tab.reload()
  expect tab.count(role(:radio)) == 0 and tab.count(css(".broken-setup")) == 0
  open_form(tab)
  paste(tab, plant_lines)
  tab.click("Save")
  expect only_text(tab, ".save-status") == "Saved." and both_records().map(it => it.1) == [1, 0]
}

// What a new visit finds. `end` is Raw turbidity's.
data Kept { end: Text, level: Text, panels: Int }

fn kept() -> Kept {
  tab = open_tab("/")
  (level, panels) = record_of(tab)
  open_form(tab)
  end = tab.value(field("a2", "End"))
  tab.close()
  Kept { end, level, panels }
}

// Returns the end that Raw turbidity had in this round. To be quick, it reads none of the panels.
fn play_a_round(tab: BrowserTab) -> Text {
  for _ in 0..8 {
    proceed(tab)
    wait(1200ms)
    report(tab, [])
  }

  end = only_text(tab, "#a2 text:last-of-type")
  proceed(tab)
  end
}

type Step = save_an_end | save_a_name | switch_panels | play | reload

test "whatever is tried in two tabs, only a save or its own panels change what's kept" {
  set_time_limit(240s)
  var rng = random.new(each(0..6))
  tabs = [open_with_records(7), open_tab("/")]
  for tab in tabs { tab.set_frame_rate(4) }
  var was = kept()
  for turn in 0..16 {
    (tab, step) = (tabs[Int(rng.chance(0.25))], Step.all[rng.below(Step.all.size)])
    var allowed: List<Kept> = [was]
    tab.set_storage_full(step != :play and rng.chance(0.6))
    match step {
      :save_an_end | :save_a_name => {
        open_form(tab)
        if step == :save_a_name {
          tab.type(field("a1", "Name"), "Flow {turn}")
        } else {
          tab.type(field("a2", "End"), ["50", "60", "40"][rng.below(3)])
        }

        end = tab.value(field("a2", "End"))
        tab.click("Save")
        is_asked = tab.is_visible("Restart the plant's record?")
        if is_asked { tab.click("Save and restart") }
        if only_text(tab, ".save-status") == "Saved." and end != was.end {
          expect is_asked
          allowed = [Kept { end, level: "Level 1", panels: 0 }]
        }

        tab.click("Drill")
      }
      :switch_panels => for panel in ["Practice panel", "My plant"] { choose(tab, panel) }
      :play => if play_a_round(tab) == was.end {
        allowed.push(Kept { ..was, level: "Level 1", panels: was.panels + 8 })
      }
      :reload => tab.reload()
    }

    tab.set_storage_full(false)
    was = kept()
    expect allowed.has(was)
  }
}
