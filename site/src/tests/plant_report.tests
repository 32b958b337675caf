// Blind spots, once there are two records.
import test_tabs { css, wait }
import ../rules/marking { Answer }
import ../rules/samples { plant_entry, plant_lines }
import ./helpers/eyes { only_text }
import ./helpers/fitter { choose, open_plant, save_change }
import ./helpers/history { History, save, save_plant, seven_panels }
import ./helpers/operator { open_panel, report }

with test_tabs

test "the report says whose record it is, and only the plant's map has names" {
  tab = open_plant()
  save(tab, seven_panels())
  misread = plant_entry([:a2], [:a2, :a1], answer: Answer { place: :a2, amount: 3300 })
  save_plant(tab, History { entries: List.filled(3, plant_entry([:c4], [])) + [misread] })
  save_change(tab, "c4", "Name", "Final pH")
  tab.click("Blind spots")
  expect tab.texts(css(".whose b, .report > h2")) == ["My plant", "From your last 4 panels"]
  expect tab.texts(css(".map .gauge-name"))
    == plant_lines.replace("Outlet", "Final").lines().map(line => Text(line.cut(',').0))
  expect tab.texts(css(".advice b")) == ["Look at the bottom right corner (Final pH)."]
  expect [1, 2, 3].map(row => tab.texts(css("tbody tr:nth-child({row}) :is(th, td)")).join("|"))
    == ["Final pH|0.2 pH|3|3|0|0|0", "Raw flow|100 m³/h|0|0|0|0|1", "Raw turbidity|2 NTU|1|0|1|1|0"]

  tab.click("Drill")
  choose(tab, "Practice panel")
  tab.click("Blind spots")
  expect tab.texts(css(".whose b, .report > h2")) == ["Practice panel", "From your last 7 panels"]
  expect tab.count(css(".gauge-name")) == 0 and only_text(tab, "#spot-c4 small") == "missed 2 of 3"
}

test "on the plant too, a zone is named only when no place is, and guesses age old panels out" {
  tab = open_plant()
  missed = [plant_entry([:a1], []), plant_entry([:a4], []), plant_entry([:c4], [])]
  guesses = List.filled(117, plant_entry([:b2], [:b2, :a1, :a2, :a3]))
  save_plant(tab, History { entries: missed + guesses })
  tab.click("Blind spots")
  expect tab.texts(css(".advice b")) == ["Look at the corners of the panel."]

  tab.click("Drill")
  report(tab, open_panel(tab))
  wait(1s)
  tab.click("I didn't read it")
  tab.click("Blind spots")
  expect tab.texts(css(".report > h2, .advice b"))
    == ["From your last 120 panels", "No blind spot stands out yet."]
}
