// The figures on Blind spots. advice.tests has its advice, and erasing.tests its button.
import test_tabs { BrowserTab, css, open_tab }
import ../rules/marking { Answer }
import ../rules/samples { entry, head_loss_read_as, plant_entry, plant_lines }
import ./helpers/eyes { only_text, places }
import ./helpers/fitter { choose, open_plant, save_change }
import ./helpers/history { History, open_with, save, save_plant, seven_panels }
import ./helpers/operator { open_troubled_panel, report, trouble_in }

with test_tabs

fn open_report() -> BrowserTab {
  tab = open_with(seven_panels())
  tab.click("Blind spots")
  tab
}

test "with no panels played, the report leads back to the drill" {
  tab = open_tab("/")
  tab.click("Blind spots")
  expect tab.is_visible("Nothing to show yet")
  tab.click("Go to the drill")
  expect tab.is_visible("Start a round")
}

test "the totals and the advice keep misses, misreadings and false alarms apart" {
  tab = open_report()
  expect tab.is_visible("From your last 7 panels")
  expect tab.texts(css(".totals dd")) == ["5 of 8", "3", "2 of 5", "3"]

  // Neither two misses nor two misreadings are a blind spot, so this adds a third of each.
  more = [entry([:c4], []), head_loss_read_as(4400)]
  save(tab, History { entries: seven_panels().entries + more })
  expect tab.texts(css(".advice li")) == [
    "Look at the bottom right corner. You missed trouble there 3 times in 4.",
    "Watch the Sludge bed dial. You missed it 3 times in 4.",
    "Ticks worth two trip you up. You misread them 3 times in 4.",
  ]
}

test "the map has each place's misses, and each zone's" {
  tab = open_report()
  expect tab.texts(css(".map text")) == ["0%", "0%", "100%", "67%"]
  expect tab.texts(css("#spot-a1 small, #spot-a2 small, #spot-b2 small, #spot-c4 small"))
    == ["missed 0 of 1", "not tested", "missed 1 of 1", "missed 2 of 3"]
  expect tab.attribute(css("#spot-c4 .share"), "stroke-dasharray") == "67 100"
  expect tab.texts(css(".zones dd")) == ["missed 2 of 4", "missed 0 of 3", "missed 1 of 1"]
}

test "each scale has its misreadings, without the reading that was passed on" {
  tab = open_report()
  expect tab.texts(css(".scales p")) == [
    "Misread 0 of 2",
    "Misread 2 of 3, 1 by mistaking a tick's worth",
    "Not tested yet",
    "Not tested yet",
  ]
  expect (tab.attribute(css("#scale-twos .bar div"), "style") else "").contains("67%")
  expect tab.texts(css("#scale-fives text")) == ["0", "5", "10", "15", "20"]
  expect only_text(tab, ".about-scales").ends_with("You passed on 1 more.")
}

test "a miss in the drill shows at the same place on the map" {
  tab = open_tab("/")
  missed = trouble_in(open_troubled_panel(tab)).map(sight => sight.place)
  report(tab, [])
  tab.click("Blind spots")
  for place in places {
    expect only_text(tab, "#spot-{place} small")
      == if missed.has(place) { "missed 1 of 1" } else { "not tested" }
  }
}

test "the table has each dial's record, with the most missed first" {
  tab = open_report()
  expect tab.count(css("tbody tr")) == 12
  rows = [1, 2, 3, 7].map(row => tab.texts(css("tbody tr:nth-child({row}) :is(th, td)")).join("|"))
  expect rows == [
    "Sludge bed|0.25 m|3|2|0|0|0",
    "Oxygen|0.2 mg/L|1|1|0|0|1",
    "Chlorine|0.1 mg/L|1|0|2|0|2",
    "Head loss|2 kPa|3|0|3|2|0",
  ]
}

test "the chart has a bar for each panel, as high as its level and colored by its result" {
  tab = open_report()
  heights = [10, 10, 20, 30, 50, 40, 30]
  grades = ["faulty", "noticed", "noticed", "sharp", "faulty", "faulty", "faulty"]
  expect tab.count(css(".chart li")) == 7
  for index in 0..7 {
    bar = css(".chart li:nth-child({index + 1})")
    expect (tab.attribute(bar, "style") else "").contains(" {heights[index]}%")
    expect tab.attribute(bar, "data-grade") == grades[index]
  }

  expect tab.attribute(css(".chart li:nth-child(5)"), "aria-label")
    == "Level 5, 6 seconds: 2 misses"
}

test "the report says whose record it is, and only the plant's map has names" {
  tab = open_plant()
  save(tab, seven_panels())
  misread = plant_entry([:a2], [:a2, :a1], answer: Answer { place: :a2, amount: 3300 })
  save_plant(tab, History { entries: List.filled(3, plant_entry([:c4], [])) + [misread] })
  save_change(tab, "c4", "Name", "Final pH")
  tab.click("Blind spots")
  expect tab.texts(css(".whose b, .report > h2")) == ["My plant", "From your last 4 panels"]
  expect tab.texts(css(".map .gauge-name"))
    == plant_lines.replace("Outlet", "Final").lines().map(line => Text(line.cut(',').0))
  expect tab.texts(css(".advice b")) == ["Look at the bottom right corner (Final pH)."]
  expect [1, 2, 3].map(row => tab.texts(css("tbody tr:nth-child({row}) :is(th, td)")).join("|"))
    == ["Final pH|0.2 pH|3|3|0|0|0", "Raw flow|100 m³/h|0|0|0|0|1", "Raw turbidity|2 NTU|1|0|1|1|0"]

  tab.click("Drill")
  choose(tab, "Practice panel")
  tab.click("Blind spots")
  expect tab.texts(css(".whose b, .report > h2")) == ["Practice panel", "From your last 7 panels"]
  expect tab.count(css(".gauge-name")) == 0 and only_text(tab, "#spot-c4 small") == "missed 2 of 3"
}
