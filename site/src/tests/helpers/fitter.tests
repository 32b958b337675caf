// The steps of setting up a plant, for the page's tests.
import test_tabs { BrowserTab, css, open_tab, role, wait }
import ../../rules/samples { plant_lines }
import ./eyes { Sight, only_text, see, see_panel }
import ./operator { level, proceed, trouble_in }

pub fn open_form(tab: BrowserTab) { tab.click(role(:tab, "My plant")) }

pub fn field(place: Str, label: Str) -> Text {
  css("#fields-{place} [data-field=\"{label}\"] :is(input, select)")
}

pub fn paste(tab: BrowserTab, lines: Str) { tab.paste(css("#lines"), lines) }

// A tab on the first screen, where these lines have been pasted and saved.
pub fn open_plant(lines: Str = plant_lines) -> BrowserTab {
  tab = open_tab("/")
  open_form(tab)
  paste(tab, lines)
  tab.click("Save")
  tab.click("Drill")
  tab
}

// Changes one field and presses Save, which leaves the form showing.
pub fn save_change(tab: BrowserTab, place: Str, label: Str, text: Str) {
  open_form(tab)
  tab.type(field(place, label), text)
  tab.click("Save")
}

pub const not_saved =
  "This browser couldn't save the setup, so it lasts only until the page is closed."

// Tries to save a new end for Raw turbidity with storage full. There's room again afterward, and
// the drill is showing.
pub fn fail_to_restart(tab: BrowserTab, end: Str = "60") {
  tab.set_storage_full(true)
  save_change(tab, "a2", "End", end)
  tab.click("Save and restart")
  expect only_text(tab, ".save-status") == not_saved
  tab.set_storage_full(false)
  tab.click("Drill")
}

// Ticks or clears these places' boxes and presses Save, which leaves the form showing.
pub fn toggle_tags(tab: BrowserTab, toggled: [Text]) {
  open_form(tab)
  for place in toggled { tab.click(field(place, "Out of service")) }
  tab.click("Save")
}

pub fn copied_lines(tab: BrowserTab) -> Text? {
  open_form(tab)
  tab.click("Copy the setup")
  tab.copied()
}

// The setup that a new visit finds.
pub fn saved_lines() -> Text? {
  tab = open_tab("/")
  lines = copied_lines(tab)
  tab.close()
  lines
}

pub fn choose(tab: BrowserTab, panel: Str) { tab.click(role(:radio, panel)) }

// The level, and the number of panels in the chosen record. This leaves the drill showing.
pub fn record_of(tab: BrowserTab) -> (Text, Int) {
  tab.click("Blind spots")
  panels = tab.count(css(".chart li"))
  tab.click("Drill")
  (level(tab), panels)
}

// The plant's record and then the practice panel's, as a new visit finds them.
pub fn both_records() -> List<(Text, Int)> {
  tab = open_tab("/")
  panels: List<Text> = if tab.is_checked(role(:radio, "My plant")) {
    ["Practice panel", "My plant"]
  } else {
    ["My plant", "Practice panel"]
  }

  var found = Map<Text, (Text, Int)>()
  for panel in panels {
    choose(tab, panel)
    found[panel] = record_of(tab)
  }

  tab.close()
  ["My plant", "Practice panel"].filter_map(panel => found.get(panel))
}

// Opens a panel whose only trouble is this reading. Looking away gets a fresh deal, and a reload a
// fresh round, and neither adds to the record.
pub fn open_panel_with(tab: BrowserTab, place: Str, value: F64? = none) -> Sight {
  loop {
    tab.reload()
    for _ in 0..30 {
      proceed(tab)
      wait(1200ms)
      sight = see(tab, place)
      if sight.is_out() and sight.value == (value else sight.value) {
        if trouble_in(see_panel(tab)) == [sight] { return sight }
        break
      }

      tab.hide()
      tab.show()
    }
  }
}
