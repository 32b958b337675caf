import test_tabs { css, open_tab, wait }
import ../rules/ladder { Standing }
import ../rules/place { Place }
import ../rules/samples { entry }
import ./helpers/history { History, open_with, practice_key, save, seven_panels }
import ./helpers/operator {
  answer, asked_about, level, open_panel, open_troubled_panel, play_perfectly, play_without_flags,
  report, trouble_in,
}

with test_tabs

test "two tabs that are each partway through a panel both add to the record" {
  (first, second) = (open_tab("/"), open_tab("/"))
  missed = trouble_in(open_panel(first)).size + trouble_in(open_panel(second)).size
  report(second, [])
  report(first, [])
  second.click("Blind spots")
  expect second.is_visible("From your last 2 panels")
  expect second.texts(css(".totals .missed dd")) == ["{missed}"]
}

test "a double click on the last button records the panel once, and leaves the review up" {
  tab = open_tab("/")
  _ = open_panel(tab)
  wait(11s)
  tab.click(css(".proceed"))
  tab.click(css(".proceed"))
  expect tab.is_visible("Next panel")
  tab.click("Blind spots")
  expect tab.is_visible("From your last 1 panel")
}

// The page saved this, and only line breaks have been added.
const one_panel: [u8] = embed "one_panel.json"

test "a record that was really saved is read back" {
  tab = open_tab("/")
  tab.store(:local, practice_key, one_panel.utf8())
  tab.reload()
  tab.click("Blind spots")
  expect tab.texts(css(".totals dd")) == ["1 of 1", "0", "1 of 1", "0"]
  expect tab.texts(css("#spot-b1 small, #scale-ones p")) == ["missed 0 of 1", "Misread 1 of 1"]
}

test "a saved record that's damaged is set aside, and the drill starts afresh" {
  tab = open_tab("/")
  tab.store(:local, practice_key, each("\{", `{"logbook":{"standing":{"level":99}}}`))
  tab.reload()
  expect level(tab) == "Level 1"
  _ = play_perfectly(tab)
  tab.click("Blind spots")
  expect tab.is_visible("From your last 1 panel")
}

test "the page deals trouble to the corner that the saved record says is neglected" {
  set_time_limit(240s)
  others = Place.all.filter(place => place != :c4)
  var entries = List.filled(10, entry([:c4], []))
  for place in others { entries += List.filled(10, entry([place], [place])) }
  tab = open_with(History { entries })

  // Reloading gets a fresh deal without adding to the record. By chance alone, about one in
  // nine of the panels that have trouble would have it there.
  var troubled = 0, in_corner = 0
  while troubled < 16 {
    trouble = trouble_in(open_panel(tab))
    if not trouble.is_empty() { troubled += 1 }
    in_corner += trouble.count(sight => sight.place == "c4")
    tab.reload()
  }

  expect in_corner >= 6
}

test "random clicks, keys and reloads never break the page" {
  set_time_limit(120s)
  tab = open_tab("/")
  for _ in 0..25 {
    tab.run_random_steps(4)
    wait(2s)
  }
}

test "a review says what its own panel did to the level, whatever another tab does" {
  tab = open_tab("/")
  sights = open_panel(tab)
  save(tab, History { standing: Standing { level: 4 } })
  report(tab, sights)
  answer(tab, asked_about(tab, sights).value)
  news: List<Text> = ["Down to level 3. The glance lengthens to 8 seconds."]
  expect tab.texts(css(".level-news")) == news

  save(tab, History { standing: Standing { level: 6 } })
  expect level(tab) == "Level 6" and tab.texts(css(".level-news")) == news
}

test "a level 1 panel that was left open in another tab doesn't earn level 10" {
  tab = open_tab("/")
  trouble = trouble_in(open_troubled_panel(tab))
  report(tab, trouble)
  save(tab, History { standing: Standing { level: 9, is_halfway: true } })
  answer(tab, asked_about(tab, trouble).value)
  expect level(tab) == "Level 9" and tab.count(css(".half-lit")) == 1
  tab.click("Blind spots")
  expect tab.texts(css(".totals .caught dd")) == ["{trouble.size} of {trouble.size}"]
}

test "when storage is full, the review and the level agree" {
  tab = open_with(History { standing: Standing { level: 4 } })
  tab.set_storage_full(true)
  sights = open_panel(tab)
  report(tab, sights)
  answer(tab, asked_about(tab, sights).value)
  expect level(tab) == "Level 3"
  expect tab.texts(css(".level-news")) == ["Down to level 3. The glance lengthens to 8 seconds."]
}

test "the choice of bare dials and the record leave each other alone" {
  tab = open_with(seven_panels())
  tab.click("Bare dials")
  tab.reload()
  expect level(tab) == "Level 2"
  play_without_flags(tab)
  tab.click("Blind spots")
  expect tab.is_visible("From your last 8 panels")
  expect tab.attribute(css(".chart li:nth-child(8)"), "aria-label")
      ?.starts_with("Level 2, 18 seconds")
    == true

  tab.reload()
  expect tab.is_checked("Bare dials")
}
