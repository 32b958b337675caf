// A saved record that can't be read.
import test_tabs { BrowserTab, css, open_tab }
import ./operator { level, open_panel, report }

with test_tabs

const message = "Your saved record couldn't be read, so the drill has started again at level 1."

fn open_with_text(text: Str) -> BrowserTab {
  tab = open_tab("/")
  tab.store(:local, "gauge-round-glances", text)
  tab.reload()
  tab
}

// The screens that show the message. This leaves the drill showing.
fn screens_that_tell(tab: BrowserTab) -> List<Text> {
  screens: List<Text> = ["Blind spots", "Drill"]
  screens.filter(screen => {
    tab.click(screen)
    tab.is_visible(message)
  })
}

test "both screens say that the record couldn't be read, until a panel is finished" {
  tab = open_with_text("not a record")
  expect level(tab) == "Level 1" and screens_that_tell(tab) == ["Blind spots", "Drill"]
  tab.reload()
  expect screens_that_tell(tab) == ["Blind spots", "Drill"]

  _ = open_panel(tab)
  expect tab.is_visible(message)
  report(tab, [])
  expect screens_that_tell(tab) == []
  tab.reload()
  expect screens_that_tell(tab) == []
}

test "a first visit says nothing of a lost record" { expect screens_that_tell(open_tab("/")) == [] }
