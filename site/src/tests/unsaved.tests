// A setup that the browser had no room for.
import test_tabs { BrowserTab, css }
import ../rules/ladder { Standing }
import ../rules/samples { plant_entry, plant_lines }
import ./eyes { only_text }
import ./fitter { both_records, open_plant, record_of, save_change, saved_lines }
import ./history { History, save_plant }
import ./operator { open_panel, report }

with test_tabs

const not_saved = "This browser couldn't save the setup, so it lasts only until the page is closed."

fn open_at_level_three() -> BrowserTab {
  tab = open_plant()
  entries = List.filled(7, plant_entry([:a2], [:a2]))
  save_plant(tab, History { standing: Standing { level: 3 }, entries })
  tab
}

// Storage has room again afterward, and the drill is showing.
fn fail_to_restart(tab: BrowserTab) {
  tab.set_storage_full(true)
  save_change(tab, "a2", "End", "60")
  tab.click("Save and restart")
  expect only_text(tab, ".save-status") == not_saved
  tab.set_storage_full(false)
  tab.click("Drill")
}

test "panels on a scale that couldn't be saved count in their tab, and cost the saved one nothing" {
  set_time_limit(120s)
  tab = open_at_level_three()
  fail_to_restart(tab)
  count = each(1, 8)
  for _ in 0..count {
    _ = open_panel(tab)
    expect tab.count(css("#a2 .tick")) == 31
    report(tab, [])
  }

  expect record_of(tab) == ("Level 1", count)
  tab.reload()
  expect saved_lines() == plant_lines and record_of(tab) == ("Level 3", 7)

  save_change(tab, "a2", "End", "60")
  tab.click("Save and restart")
  expect both_records()[0] == ("Level 1", 0)
}
