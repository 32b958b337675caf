// Each finished panel is saved once, in a record that tabs share and that later visits go by.
import json
import test_tabs { css, open_tab, wait }
import ../rules/ladder { Standing }
import ../rules/place { Place }
import ../rules/samples { entry, plant_lines }
import ./helpers/eyes { only_text }
import ./helpers/fitter { both_records, open_plant, saved_lines }
import ./helpers/history {
  History, one_panel, open_with, plant_before_tags, plant_key, practice_key, save, setup_key,
  seven_panels,
}
import ./helpers/operator {
  answer, asked_about, level, open_panel, open_troubled_panel, play_without_flags, report,
  trouble_in,
}

with test_tabs

test "two tabs that are each partway through a panel both add to the record" {
  (first, second) = (open_tab("/"), open_tab("/"))
  missed = trouble_in(open_panel(first)).size + trouble_in(open_panel(second)).size
  report(second, [])
  report(first, [])
  second.click("Blind spots")
  expect second.is_visible("From your last 2 panels")
  expect second.texts(css(".totals .missed dd")) == ["{missed}"]
}

test "two tabs that are each partway through one of the plant's panels both add to its record" {
  (first, second) = (open_plant(), open_tab("/"))
  _ = (open_panel(first), open_panel(second))
  report(second, [])
  report(first, [])
  expect both_records() == [("Level 1", 2), ("Level 1", 0)]
}

test "a double click on the last button records the panel once, and leaves the review up" {
  tab = open_tab("/")
  _ = open_panel(tab)
  wait(11s)
  tab.click(css(".proceed"))
  tab.click(css(".proceed"))
  expect tab.is_visible("Next panel")
  tab.click("Blind spots")
  expect tab.is_visible("From your last 1 panel")
}

test "a record that was really saved is read back" {
  tab = open_tab("/")
  tab.store(:local, practice_key, one_panel.utf8())
  tab.reload()
  tab.click("Blind spots")
  expect tab.texts(css(".totals dd")) == ["1 of 1", "0", "1 of 1", "0"]
  expect tab.texts(css("#spot-b1 small, #scale-ones p")) == ["missed 0 of 1", "Misread 1 of 1"]
}

test "a setup and a record from before there were tags are as they were, with all in service" {
  tab = open_tab("/")
  setup = `{"lines":` + json.quote(plant_lines) + `,"restarts":0,"is_chosen":true,"saves":1}`
  tab.store(:local, setup_key, setup)
  tab.store(:local, plant_key, plant_before_tags.utf8() else panic("it's text"))
  tab.reload()
  expect tab.count(css("#board .needle")) == 12 and saved_lines() == plant_lines
  expect both_records()[0] == ("Level 4", 1)
  tab.click("Blind spots")
  expect only_text(tab, "#spot-c4 small") == "missed 1 of 1"
}

test "the page deals trouble to the corner that the saved record says is neglected" {
  set_time_limit(240s)
  others = Place.all.filter(place => place != :c4)
  var entries = List.filled(10, entry([:c4], []))
  for place in others { entries += List.filled(10, entry([place], [place])) }
  tab = open_with(History { entries })

  // Reloading gets a fresh deal without adding to the record. By chance alone, about one in
  // nine of the panels that have trouble would have it there.
  var troubled = 0, in_corner = 0
  while troubled < 16 {
    trouble = trouble_in(open_panel(tab))
    if not trouble.is_empty() { troubled += 1 }
    in_corner += trouble.count(sight => sight.place == "c4")
    tab.reload()
  }

  expect in_corner >= 6
}

test "a review says what its own panel did to the level, whatever another tab does" {
  tab = open_tab("/")
  sights = open_panel(tab)
  save(tab, History { standing: Standing { level: 4 } })
  report(tab, sights)
  answer(tab, asked_about(tab, sights).value)
  news: List<Text> = ["Down to level 3. The glance lengthens to 8 seconds."]
  expect tab.texts(css(".level-news")) == news

  save(tab, History { standing: Standing { level: 6 } })
  expect level(tab) == "Level 6" and tab.texts(css(".level-news")) == news
}

test "a level 1 panel that was left open in another tab doesn't earn level 10" {
  tab = open_tab("/")
  trouble = trouble_in(open_troubled_panel(tab))
  report(tab, trouble)
  save(tab, History { standing: Standing { level: 9, is_halfway: true } })
  answer(tab, asked_about(tab, trouble).value)
  expect level(tab) == "Level 9" and tab.count(css(".half-lit")) == 1
  tab.click("Blind spots")
  expect tab.texts(css(".totals .caught dd")) == ["{trouble.size} of {trouble.size}"]
}

test "the choice of bare dials and the record leave each other alone" {
  tab = open_with(seven_panels())
  tab.click("Bare dials")
  tab.reload()
  expect level(tab) == "Level 2"
  play_without_flags(tab)
  tab.click("Blind spots")
  expect tab.is_visible("From your last 8 panels")
  expect tab.attribute(css(".chart li:nth-child(8)"), "aria-label")
      ?.starts_with("Level 2, 18 seconds")
    == true

  tab.reload()
  expect tab.is_checked("Bare dials")
}
