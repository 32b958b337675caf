// The steps of setting up a plant, for the page's tests.
import test_tabs { BrowserTab, css, open_tab, role }
import ../rules/samples { plant_lines }

pub fn open_form(tab: BrowserTab) { tab.click(role(:tab, "My plant")) }

pub fn field(place: Str, label: Str) -> Text {
  css("#fields-{place} [data-field=\"{label}\"] :is(input, select)")
}

pub fn paste(tab: BrowserTab, lines: Str) { tab.paste(css("#lines"), lines) }

// A tab on the first screen, where these lines have been pasted and saved.
pub fn open_plant(lines: Str = plant_lines) -> BrowserTab {
  tab = open_tab("/")
  open_form(tab)
  paste(tab, lines)
  tab.click("Save")
  tab.click("Drill")
  tab
}

// Changes one field and presses Save, which leaves the form showing.
pub fn save_change(tab: BrowserTab, place: Str, label: Str, text: Str) {
  open_form(tab)
  tab.type(field(place, label), text)
  tab.click("Save")
}

pub fn copied_lines(tab: BrowserTab) -> Text? {
  open_form(tab)
  tab.click("Copy the setup")
  tab.copied()
}

// The setup that a new visit finds.
pub fn saved_lines() -> Text? {
  tab = open_tab("/")
  lines = copied_lines(tab)
  tab.close()
  lines
}
