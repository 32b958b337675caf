// A saved record that can't be read.
import random
import test_tabs { BrowserTab, css, open_tab, wait }
import ./history { open_with_text }
import ./operator { level, open_panel, proceed, report }

with test_tabs

const message = "Your saved record couldn't be read, so the drill has started again at level 1."

// The screens that show the message. This leaves the drill showing.
fn screens_that_tell(tab: BrowserTab) -> List<Text> {
  screens: List<Text> = ["Blind spots", "Drill"]
  screens.filter(screen => {
    tab.click(screen)
    tab.texts(css(".lost-record")) == [message]
  })
}

test "both screens say that the record couldn't be read, until a panel is finished" {
  tab = open_with_text("not a record")
  expect level(tab) == "Level 1" and screens_that_tell(tab) == ["Blind spots", "Drill"]
  tab.reload()
  expect screens_that_tell(tab) == ["Blind spots", "Drill"]

  _ = open_panel(tab)
  expect tab.texts(css(".lost-record")) == [message]
  report(tab, [])
  expect screens_that_tell(tab) == []
  tab.reload()
  expect screens_that_tell(tab) == []
}

test "a first visit says nothing of a lost record" { expect screens_that_tell(open_tab("/")) == [] }

const unreadable_texts: List<Text> = [
  "not a record",
  "",
  "\{",
  `{"logbook":{"standing":{"level":99}}}`,
]

type Step = damage | damage_unheard | switch_dials | abandon_a_panel | finish_a_panel | reload

// Switching the dials saves too, and so replaces the text that couldn't be read.
test "whatever happens, the message shows just from a loss until the next panel is saved" {
  set_time_limit(120s)
  var rng = random.new(each(0..4)), is_lost = false
  (tab, other) = (open_tab("/"), open_tab("/"))
  for _ in 0..20 {
    text = unreadable_texts[rng.below(unreadable_texts.size)]
    match Step.all[rng.below(Step.all.size)] {
      :damage => {
        tab.store(:local, "gauge-round-glances", text)
        is_lost = true
      }
      :damage_unheard => {
        tab.store(:local, "gauge-round-glances", text, is_heard: false)
        tab.click("Bare dials")
        is_lost = true
      }
      :switch_dials => tab.click("Bare dials")
      :abandon_a_panel => {
        proceed(tab)
        wait(2s)
        tab.reload()
      }
      :finish_a_panel => {
        proceed(tab)
        wait(2s)
        report(tab, [])
        tab.reload()
        is_lost = false
      }
      :reload => tab.reload()
    }

    telling: List<Text> = if is_lost { ["Blind spots", "Drill"] } else { [] }
    expect screens_that_tell(tab) == telling and screens_that_tell(other) == telling
  }
}

test "the message stays if the panel couldn't be saved" {
  tab = open_with_text("not a record")
  tab.set_storage_full(true)
  _ = open_panel(tab)
  report(tab, [])
  expect screens_that_tell(tab) == ["Blind spots", "Drill"]
}
