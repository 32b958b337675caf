// A saved record that can't be read, on either panel.
import random
import test_tabs { css, open_tab, wait }
import ../rules/samples { plant_lines }
import ./helpers/fitter { both_records, choose, open_plant, record_of, save_change, saved_lines }
import ./helpers/history {
  open_with, open_with_records, open_with_text, plant_key, practice_key, record_key, seven_panels,
}
import ./helpers/operator { level, open_panel, play_perfectly, play_without_flags, proceed, report }
import ./helpers/warnings { screens_that_tell, times_told }

with test_tabs

const both_screens: List<Text> = ["Blind spots", "Drill"]

test "a saved record that's damaged is set aside, and the drill starts afresh" {
  tab = open_tab("/")
  tab.store(:local, practice_key, each("\{", `{"logbook":{"standing":{"level":99}}}`))
  tab.reload()
  expect level(tab) == "Level 1"
  _ = play_perfectly(tab)
  tab.click("Blind spots")
  expect tab.is_visible("From your last 1 panel")
}

test "both screens say that the record couldn't be read, until a panel is finished" {
  tab = open_with_text("not a record")
  expect level(tab) == "Level 1" and screens_that_tell(tab, :lost_record) == both_screens
  tab.reload()
  expect screens_that_tell(tab, :lost_record) == both_screens

  _ = open_panel(tab)
  expect times_told(tab, :lost_record) == 1
  report(tab, [])
  expect screens_that_tell(tab, :lost_record) == []
  tab.reload()
  expect screens_that_tell(tab, :lost_record) == []
}

test "a first visit says nothing of a lost record" {
  expect screens_that_tell(open_tab("/"), :lost_record) == []
}

test "a record that can't be read costs neither the setup nor the other record" {
  set_time_limit(240s)
  tab = open_with_records(1)
  is_plant = each(true, false)
  tab.store(:local, record_key(is_plant), "\{")
  tab.reload()
  expect saved_lines() == plant_lines
    and both_records()
      == if is_plant { [("Level 1", 0), ("Level 2", 7)] } else { [("Level 3", 1), ("Level 1", 0)] }

  // The message is about the chosen record, and stays until one of its own panels is saved.
  expect tab.count(css(".lost-record")) == Int(is_plant)
  play_without_flags(tab)
  tab.reload()
  expect tab.count(css(".lost-record")) == 0
  choose(tab, "Practice panel")
  expect tab.count(css(".lost-record")) == Int(not is_plant)
}

test "a tab keeps a record that's damaged while it's open, and announces no restart" {
  set_time_limit(120s)
  is_plant = each(false, true)
  tab = if is_plant { open_with_records(7) } else { open_with(seven_panels()) }
  held = (if is_plant { "Level 3" } else { "Level 2" }, 7)
  tab.store(:local, record_key(is_plant), "junk")
  expect record_of(tab) == held and screens_that_tell(tab, :lost_record) == []

  visitor = open_tab("/")
  expect record_of(visitor) == ("Level 1", 0)
    and screens_that_tell(visitor, :lost_record) == both_screens

  // The switch is saved with the practice panel's record, and the plant's waits for a panel.
  tab.click("Bare dials")
  expect record_of(tab) == held and screens_that_tell(tab, :lost_record) == []
  if is_plant { play_without_flags(tab) }
  tab.reload()
  expect record_of(tab).1 == 7 + Int(is_plant) and screens_that_tell(tab, :lost_record) == []
  expect screens_that_tell(visitor, :lost_record) == []
  expect tab.stored(:local, "{record_key(is_plant)}.unread") == "junk"
}

// The page used to save this, if the dials were switched after such damage.
test "a record that was saved as lost, but has its panels, announces no restart" {
  tab = open_with(seven_panels())
  text = tab.stored(:local, practice_key) else panic("it's saved")
  tab.store(:local, practice_key, `{"was_lost":true,` + text[1..])
  tab.reload()
  expect record_of(tab) == ("Level 2", 7) and screens_that_tell(tab, :lost_record) == []
}

const unreadable_texts: List<Text> = [
  "not a record",
  "",
  "\{",
  `{"logbook":{"standing":{"level":99}}}`,
]

type Step = damage | damage_unheard | switch_dials | abandon_a_panel | finish_a_panel | reload

// What a tab should show.
data Held { panels: Int = 0, is_lost: Bool = false }

// A save replaces the text that couldn't be read, and the other tab takes it up.
test "whatever happens, the message shows just from a real loss until the next panel is saved" {
  set_time_limit(240s)
  seed = each(0..6)
  is_plant = seed >= 4
  tabs = [if is_plant { open_plant() } else { open_tab("/") }, open_tab("/")]
  tab = tabs[0]
  var rng = random.new(seed), held = [Held {}, Held {}], is_damaged = false
  for _ in 0..20 {
    text = unreadable_texts[rng.below(unreadable_texts.size)]
    step = Step.all[rng.below(Step.all.size)]
    if step is :damage | :damage_unheard {
      tab.store(:local, record_key(is_plant), text, is_heard: step == :damage or is_plant)
      is_damaged = true
      for edit it in held { it.is_lost = it.panels == 0 }
    }

    if step is :switch_dials | :damage_unheard {
      tab.click("Bare dials")
      if not is_plant { (held, is_damaged) = ([held[0], held[0]], false) }
    }

    if step is :abandon_a_panel | :finish_a_panel {
      proceed(tab)
      wait(2s)
    }

    if step == :finish_a_panel {
      report(tab, [])
      (held, is_damaged) = ([Held { panels: held[0].panels + 1 }; 2], false)
    }

    if step is :abandon_a_panel | :finish_a_panel | :reload {
      tab.reload()
      if is_damaged { held[0] = Held { is_lost: true } }
    }

    for i, it in held {
      telling: List<Text> = if it.is_lost { both_screens } else { [] }
      expect record_of(tabs[i]).1 == it.panels
        and screens_that_tell(tabs[i], :lost_record) == telling
    }
  }
}

test "the message stays if the panel couldn't be saved" {
  tab = open_with_text("not a record")
  tab.set_storage_full(true)
  play_without_flags(tab)
  expect screens_that_tell(tab, :lost_record) == both_screens
}

test "the message is about the saved record, so a scale that couldn't be saved has none" {
  set_time_limit(120s)
  tab = open_plant()
  for key in [practice_key, plant_key] { tab.store(:local, key, "junk") }
  tab.reload()
  expect screens_that_tell(tab, :lost_record) == both_screens

  tab.set_storage_full(true)
  save_change(tab, "a2", "End", "60")
  tab.click("Save and restart")
  tab.set_storage_full(false)
  expect screens_that_tell(tab, :lost_record) == []
  tab.reload()
  expect screens_that_tell(tab, :lost_record) == both_screens

  save_change(tab, "a2", "End", "60")
  tab.click("Save and restart")
  expect screens_that_tell(tab, :lost_record) == []
  choose(tab, "Practice panel")
  expect screens_that_tell(tab, :lost_record) == both_screens
}
