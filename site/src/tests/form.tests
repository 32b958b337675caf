// The My plant screen: typing, pasting, copying and refusing a setup.
import test_tabs { BrowserTab, css, open_tab }
import ../rules/place { Place }
import ../rules/samples { lines_with_tags, plant_lines }
import ./helpers/eyes { only_text, places }
import ./helpers/fitter {
  copied_lines, field, open_form, open_plant, paste, save_change, saved_lines, toggle_tags,
}

with test_tabs

fn refusals(tab: BrowserTab) -> List<Text> { tab.texts(css("#refusal li")) }

fn ticked(tab: BrowserTab) -> List<Text> {
  places.filter(place => tab.is_checked(field(place, "Out of service")))
}

test "the form starts with the built-in twelve, and they can be saved as they are" {
  tab = open_tab("/")
  open_form(tab)
  labels = ["Name", "Unit", "Face", "Start", "End", "Tick's worth", "Low limit", "High limit"]
  expect labels.map(label => tab.value(field("a4", label))).join("|")
    == "Outlet pH|pH|round|4|10|0.2|6.2|8.4"
  expect tab.count(css(".preview .dial")) == 12
    and only_text(tab, "#preview-c4 .name") == "Sludge bed"
  tab.click("Save")
  expect only_text(tab, ".save-status") == "Saved." and refusals(tab) == []
}

const readme: [u8] = embed "../../../README.md"

test "the setup in README.md can be pasted and saved as it's shown" {
  lines = (readme.utf8() else panic("it's text")).split_text("```").list()[1]
  tab = open_plant(lines: lines)
  expect tab.texts(css(":is(#a1, #a2) .name, #a2 .limits b"))
    == ["Raw flow", "Raw turbidity", "max 30"]
  expect saved_lines() == plant_lines
}

test "copying gives back just the twelve lines, also if they were pasted with tabs" {
  tab = open_plant(lines: plant_lines.replace(",", each(",", "\t")))
  expect copied_lines(tab) == plant_lines
  tab.reload()
  expect copied_lines(tab) == plant_lines
}

test "each field changes its own part of its own gauge, and the preview follows" {
  tab = open_plant()
  open_form(tab)
  tab.type(field("b2", "Name"), "Brine")
  tab.type(field("b2", "Unit"), "g/L")
  tab.type(field("b2", "Face"), "upright")
  tab.type(field("b2", "Start"), "10")
  expect only_text(tab, "#preview-b2") == "Needs mending"
  tab.type(field("b2", "End"), "40")
  tab.type(field("b2", "Tick's worth"), "2.5")
  tab.type(field("b2", "Low limit"), "18")
  tab.type(field("b2", "High limit"), "31")
  expect tab.texts(css("#preview-b2 :is(.name, .limits b)")) == ["Brine", "18 – 31"]
  expect tab.texts(css("#preview-b2 .upright .numeral")) == ["10", "20", "30", "40"]
  expect copied_lines(tab)
    == plant_lines.replace("Filter 2 DP,kPa,round,0,100,5,,70", "Brine,g/L,upright,10,40,2.5,18,31")
  expect saved_lines() == plant_lines
}

test "a refusal names each bad place, keeps what was typed, and saves none of it" {
  tab = open_plant()
  open_form(tab)
  changes = [
    ("a1", "Name", "Intake flow"),
    ("b3", "High limit", "0.95"),
    ("c4", "Low limit", "6.7"),
    ("c4", "High limit", "7.5"),
  ]
  for (place, label, text) in changes { tab.type(field(place, label), text) }
  tab.click("Save")
  expect refusals(tab) == [
    "Middle row, second from right: No tick out of range is at least two ticks' worth from each limit.",
    "Bottom right corner: No tick in range is at least two ticks' worth from each limit.",
  ]

  tab.click("Drill")
  open_form(tab)
  expect changes.all(((place, label, text)) => tab.value(field(place, label)) == text)
  expect saved_lines() == plant_lines

  tab.type(field("b3", "High limit"), "0.9")
  tab.type(field("c4", "Low limit"), "6.8")
  save_change(tab, "c4", "High limit", "7.6")
  expect refusals(tab) == []
    and saved_lines()
      == plant_lines
        .replace("Raw flow", "Intake flow")
        .replace(",,0.3", ",,0.9")
        .replace("6.5,8.5", "6.8,7.6")
}

test "a gauge that breaks a rule is refused, with its place and its reason" {
  (place, label, text, reason) = each(
    ("b1", "Tick's worth", "3", "Middle row, far left: A tick's worth must be 1, 2, 2.5 or 5"),
    ("b1", "Tick's worth", "2", "Middle row, far left: The end must be 10 to 30 ticks"),
    ("b1", "End", "90", "Middle row, far left: The end must be a numeral"),
    ("b1", "High limit", "", "Middle row, far left: It needs a low limit, a high limit or both."),
    ("b1", "High limit", "60.25", "Middle row, far left: The high limit 60.25 has more than four"),
    ("a4", "Start", "-10", "Top right corner: The start can't be negative."),
    ("a3", "Name", "outlet PH", "Top row, second from right: It has the same name"),
  )
  tab = open_plant()
  save_change(tab, place, label, text)
  expect refusals(tab)[0].starts_with(reason) and saved_lines() == plant_lines
}

test "a name that shows nothing is refused as an empty one" {
  tab = open_plant()
  save_change(tab, "a1", "Name", each("\u{200b}", "\u{200b} \u{2060}"))
  expect refusals(tab) == ["Top left corner: It needs a name."] and saved_lines() == plant_lines
  save_change(tab, "a1", "Name", "Raw\u{200c}flow")
  expect refusals(tab) == [] and saved_lines() == plant_lines.replace("Raw flow", "Raw\u{200c}flow")
}

test "pasting eleven lines says that twelve are needed, and leaves the form as it was" {
  tab = open_plant()
  open_form(tab)
  tab.type(field("a1", "Name"), "Intake flow")
  paste(tab, plant_lines.lines()[1..].join("\n"))
  expect only_text(tab, ".news") == "Twelve lines are needed, one for each gauge, and this has 11."
  expect copied_lines(tab) == plant_lines.replace("Raw flow", "Intake flow")

  paste(tab, plant_lines)
  expect copied_lines(tab) == plant_lines
}

test "a pasted face that isn't known stays in the form, and is refused" {
  tab = open_plant()
  open_form(tab)
  tab.type(css("#lines"), plant_lines.replace("upright", "square"))
  tab.click("Save")
  expect tab.value(field("a4", "Face")) == "square"
  expect refusals(tab) == ["Top right corner: The face must be round, fan or upright."]
}

test "a form follows another tab's save, unless something has been typed in it" {
  (tab, other) = (open_plant(), open_tab("/"))
  open_form(tab)
  save_change(other, "a1", "Name", "Intake flow")
  expect tab.value(field("a1", "Name")) == "Intake flow"
  tab.type(field("a1", "Name"), "Mine")
  save_change(other, "a1", "Name", "Theirs")
  expect tab.value(field("a1", "Name")) == "Mine"
  expect only_text(tab, ".save-status") == "These changes aren't saved."
}

test "a ticked box is saved with the rest, and is copied as a ninth field" {
  tab = open_plant()
  toggle_tags(tab, ["b2", "c2"])
  tab.reload()
  expect copied_lines(tab)
    == plant_lines
      .replace("Filter 2 DP,kPa,round,0,100,5,,70", "Filter 2 DP,kPa,round,0,100,5,,70,out")
      .replace("UV dose,mJ/cm²,round,0,200,10,80,", "UV dose,mJ/cm²,round,0,200,10,80,,out")
  expect ticked(tab) == ["b2", "c2"]
}

test "a paste ticks just the boxes of the lines that say out, and clears the others" {
  lines = lines_with_tags([:b2, :c2])
  tab = open_tab("/")
  open_form(tab)
  paste(tab, each(lines, lines.replace(",", "\t"), lines.replace(",out", ",OUT")))
  expect ticked(tab) == ["b2", "c2"]
  paste(tab, each(plant_lines, plant_lines.replace("\n", ",\n") + ","))
  expect ticked(tab) == [] and copied_lines(tab) == plant_lines
}

test "pasting any other ninth field names its gauge, and leaves the form as it was" {
  tab = open_plant()
  open_form(tab)
  tab.click(field("c2", "Out of service"))
  paste(tab, lines_with_tags([:b2]).replace(",out", ",off").replace("Raw flow", "Intake flow"))
  expect only_text(tab, ".news") == `A ninth field must be "out" or empty, and gauge 6's isn't.`
  expect copied_lines(tab) == lines_with_tags([:c2])
}

test "a ninth tag is refused, by Copy as by Save, and eight are saved" {
  tab = open_plant()
  toggle_tags(tab, places[..9])
  expect refusals(tab) == [
    "Too many are out of service. At least 4 must stay in service, or the drill can't tell a good scan from flagging them all.",
  ]

  expect copied_lines(tab) is none and ticked(tab) == places[..9] and saved_lines() == plant_lines
  toggle_tags(tab, ["c1"])
  expect refusals(tab) == [] and saved_lines() == lines_with_tags(Place.all[..8])
}

// The setup from a spreadsheet, whose last row ends with these cells.
fn rows_ending(limits: Str) -> Text {
  plant_lines
    .replace(",", "\t")
    .replace(
      "Outlet pH\tpH\tround\t4\t10\t0.2\t6.5\t8.5",
      "Outlet flow\tm³/h\tround\t0\t2000\t100\t{limits}",
    )
}

test "a cell of 1,500 is never taken for two limits" {
  tab = open_plant()
  open_form(tab)
  paste(tab, rows_ending("1,500"))
  expect only_text(tab, ".news").contains("gauge 12's") and copied_lines(tab) == plant_lines

  paste(tab, rows_ending("1,500\tout"))
  expect ["Low limit", "High limit"].map(it => tab.value(field("c4", it))) == ["1,500", "out"]
  tab.click("Save")
  expect refusals(tab).size == 1 and saved_lines() == plant_lines

  paste(tab, rows_ending("1500\t"))
  tab.click("Save")
  tab.click("Save and restart")
  expect only_text(open_tab("/"), "#c4 .limits b") == "min 1500"
}

test "tabs may pad a line's commas, but a line that's parted by both is refused" {
  tab = open_tab("/")
  open_form(tab)
  paste(tab, plant_lines.replace(",", ",\t"))
  expect copied_lines(tab) == plant_lines
  paste(tab, plant_lines.replace("m³/h,round,", "m³/h\tround\t").replace("Inlet", "Feed"))
  expect only_text(tab, ".news").contains("gauge 1's") and copied_lines(tab) == plant_lines
}

test "a refusal speaks of these gauges just when it names some" {
  set_time_limit(120s)
  (tags, is_bad) = each((9, false), (12, false), (9, true), (8, true), (0, true))
  lines = lines_with_tags(Place.all[..tags])
  tab = open_tab("/")
  open_form(tab)
  paste(tab, if is_bad { lines.replace("Chlorine", "") } else { lines })
  tab.click(each("Save", "Copy the setup"))
  said = only_text(tab, "#refusal")
  expect said.starts_with("This setup can't be used") and said.contains("these gauges") == is_bad
  expect said.contains("Too many are out of service.") == (tags > 8)
  expect said.contains("Bottom row, second from right: It needs a name.") == is_bad
}
