import ./samples { lines_with_tags, plant_lines }

test "tabs, blank lines, spaces and line endings make no difference" {
  pasted = each(
    plant_lines,
    plant_lines.replace(",", "\t"),
    plant_lines.replace(",", " \t\u{a0}"),
    plant_lines.replace(",", " ,\t"),
    plant_lines.replace(",round,", "\tRound\t"),
    "\u{feff}\n  " + plant_lines.replace("\n", "\r\n \t\t\r\n\r\n ") + "\n\n",
  )
  expect write_lines(read_lines(pasted)) == plant_lines
}

test "an empty limit at the end of the last line isn't lost with its tab" {
  last = read_lines(plant_lines.replace("6.5,8.5", "6.5,").replace(",", "\t"))[11]
  expect (last.low, last.high) == ("6.5", "")
}

test "a comma in a spreadsheet's cell stays in its field" {
  expect read_lines(plant_lines.replace(",", "\t").replace("0.5", "0,5"))[2].worth == "0,5"
}

test "there have to be twelve lines" {
  lines = plant_lines.lines()
  count = each(0, 11, 13)
  expect read_lines((lines + lines)[..count].join("\n")) fails Fault {
    reason: "Twelve lines are needed, one for each gauge, and this has {count}.",
  }
}

test "each line has to have eight fields, or nine" {
  expect read_lines(
    plant_lines.replace("10,80,", each("10,80", "10,80,,,", "10,80,,out,"))
  ) fails Fault {
    reason: "Each line needs eight fields, even if a limit is empty, and gauge 10's doesn't have them. Only \"out\" may follow.",
  }
}

test "a ninth field of out tags its own gauge, in any case and after a comma or a tab" {
  lines = lines_with_tags([:b2, :c2])
  pasted = each(
    lines,
    lines.replace(",", "\t"),
    lines.replace(",", " ,\t"),
    lines.replace(",out", each(",OUT", ", Out \r", "\tout")),
    lines.replace("DP,", "DP\t"),
  )
  drafts = read_lines(pasted)
  expect drafts.filter(it => it.is_tagged).map(it => it.name) == ["Filter 2 DP", "UV dose"]
  expect write_lines(drafts) == lines
}

test "an empty ninth field means in service" {
  lines = plant_lines.lines().map(line => line + each(",", ", ")).join("\n")
  expect write_lines(read_lines(lines.replace(",", each(",", "\t")))) == plant_lines
}

test "any other ninth field is refused, with its gauge's number" {
  lines = lines_with_tags([:b2]).replace(",out", each(",off", ",in", ",0", ",out of service"))
  expect read_lines(lines.replace(",", each(",", "\t"))) fails Fault {
    reason: "A ninth field must be \"out\" or empty, and gauge 6's isn't.",
  }
}
