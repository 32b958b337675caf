// Drilling on the plant's own panel.
import test_tabs { BrowserTab, css, open_tab, role }
import ../rules/ladder { Standing }
import ../rules/samples { plant_lines }
import ./helpers/eyes { only_text, see_panel }
import ./helpers/fitter { both_records, choose, open_panel_with, open_plant, save_change }
import ./helpers/history { History, neglect_of, save, save_plant, seven_panels }
import ./helpers/operator { answer, heading, level, open_panel, play_perfectly, proceed, report }

with test_tabs

fn shows_plant(tab: BrowserTab) -> Bool {
  tab.texts(css("#board .name")) == plant_lines.lines().map(line => Text(line.cut(',').0))
}

test "the choice comes with the first save, the warm-up follows it, and it's remembered" {
  tab = open_tab("/")
  expect tab.count(role(:radio)) == 0
  other = open_plant()
  expect [tab, other].all(it => it.is_checked(role(:radio, "My plant")) and shows_plant(it))
  expect see_panel(tab).count(sight => sight.is_out()) == 1

  choose(tab, "Practice panel")
  save_change(other, "a2", "High limit", "40")
  other.reload()
  expect [tab, other].all(it => it.is_checked(role(:radio, "Practice panel")))
  expect [tab, other].all(it => it.texts(css("#board .name")).has("Sludge bed"))
  choose(tab, "My plant")
  expect shows_plant(tab) and only_text(tab, "#a2 .limits b") == "max 40"
}

test "the gauges stay put for a whole round, which moves only the plant's level" {
  set_time_limit(120s)
  tab = open_plant()
  save(tab, seven_panels())
  tab.reload()
  var troubled = 0
  for _ in 0..8 {
    if play_perfectly(tab).any(sight => sight.is_out()) { troubled += 1 }
    expect shows_plant(tab) and level(tab) == "Level {1 + troubled / 2}"
  }

  reached = 1 + troubled / 2
  expect both_records() == [("Level {reached}", 8), ("Level 2", 7)]

  // The summary is still of this round, though the next glance is on the other panel.
  proceed(tab)
  choose(tab, "Practice panel")
  expect only_text(tab, ".journey")
    == "You went from level 1 to level {reached}. Your next glance is 9 seconds."
  _ = play_perfectly(tab)
  expect not shows_plant(tab) and both_records().map(it => it.1) == [8, 8]
}

test "a misread tick's worth is explained, and put down to its scale" {
  set_time_limit(240s)
  tab = open_plant()
  save_plant(tab, neglect_of(:a2))
  report(tab, [open_panel_with(tab, "a2", value: 36.0)])
  answer(tab, 33.0)
  expect only_text(tab, ".lesson p")
    == "Each tick is worth 2, so 3 ticks past 30 is 36. You said 33, as if each tick were worth 1."
  tab.click("Blind spots")
  expect only_text(tab, "#scale-twos p") == "Misread 1 of 1, 1 by mistaking a tick's worth"
}

test "a reading of 1800 can be given, and is right" {
  set_time_limit(240s)
  tab = open_plant()
  save_plant(tab, neglect_of(:a1))
  report(tab, [open_panel_with(tab, "a1", value: 1800.0)])
  answer(tab, 1800.0)
  expect heading(tab) == "Caught, and read correctly"
}

test "a round keeps its gauges and its record when another tab changes the choice" {
  set_time_limit(120s)
  (tab, other) = (open_plant(), open_tab("/"))
  save(tab, History { standing: Standing { level: 7 } })
  is_plant = each(true, false)
  if not is_plant { choose(tab, "Practice panel") }
  _ = open_panel(tab)
  choose(other, if is_plant { "Practice panel" } else { "My plant" })
  report(tab, [])
  _ = open_panel(tab)
  expect shows_plant(tab) == is_plant and (level(tab) == "Level 1") == is_plant
  expect tab.count(css("#board .band")) == if is_plant { 12 } else { 0 }
  report(tab, [])
  expect both_records().map(it => it.1) == if is_plant { [2, 0] } else { [0, 2] }
}
