import random
import ./samples { lines_with_tags, plant_lines }

test "tabs, blank lines, spaces and line endings make no difference" {
  pasted = each(
    plant_lines,
    plant_lines.replace(",", "\t"),
    plant_lines.replace(",", " \t\u{a0}"),
    plant_lines.replace(",", " ,\t"),
    plant_lines.replace(",round,", "\t,Round,\t"),
    "\t" + plant_lines.replace("\n", "\t\n"),
    "\u{feff}\n  " + plant_lines.replace("\n", "\r\n \t\t\r\n\r\n ") + "\n\n",
  )
  expect write_lines(read_lines(pasted)) == plant_lines
}

test "an empty limit at the end of the last line isn't lost with its tab" {
  last = read_lines(plant_lines.replace("6.5,8.5", "6.5,").replace(",", "\t"))[11]
  expect (last.low, last.high) == ("6.5", "")
}

test "a comma in a spreadsheet's cell stays in its field" {
  expect read_lines(plant_lines.replace(",", "\t").replace("0.5", "0,5"))[2].worth == "0,5"
}

test "there have to be twelve lines" {
  lines = plant_lines.lines()
  count = each(0, 11, 13)
  expect read_lines((lines + lines)[..count].join("\n")) fails Fault {
    reason: "Twelve lines are needed, one for each gauge, and this has {count}.",
  }
}

test "each line has to have eight fields, or nine" {
  expect read_lines(
    plant_lines.replace("10,80,", each("10,80", "10,80,,,", "10,80,,out,"))
  ) fails Fault {
    reason: "Each line needs eight fields, even if a limit is empty, and gauge 10's doesn't have them. Only \"out\" may follow.",
  }
}

test "a line that's parted by both commas and tabs is refused, and told why" {
  (was, mixed) = each((",out", "\tout"), ("2 DP,", "2 DP\t"))
  expect read_lines(lines_with_tags([:b2]).replace(was, mixed)) fails Fault {
    reason: "Each line needs eight fields, even if a limit is empty, and gauge 6's doesn't have them. Only \"out\" may follow. Part them by commas or by tabs, never by both.",
  }
}

test "a ninth field of out tags its own gauge, in any case and after a comma or a tab" {
  lines = lines_with_tags([:b2, :c2])
  pasted = each(
    lines,
    lines.replace(",", "\t"),
    lines.replace(",", " ,\t"),
    lines.replace(",out", each(",OUT", ", Out \r", ",\tout")),
  )
  drafts = read_lines(pasted)
  expect drafts.filter(it => it.is_tagged).map(it => it.name) == ["Filter 2 DP", "UV dose"]
  expect write_lines(drafts) == lines
}

test "an empty ninth field means in service" {
  lines = plant_lines.lines().map(line => line + each(",", ", ")).join("\n")
  expect write_lines(read_lines(lines.replace(",", each(",", "\t")))) == plant_lines
}

test "any other ninth field is refused, with its gauge's number" {
  lines = lines_with_tags([:b2]).replace(",out", each(",off", ",in", ",0", ",out of service"))
  expect read_lines(lines.replace(",", each(",", "\t"))) fails Fault {
    reason: "A ninth field must be \"out\" or empty, and gauge 6's isn't.",
  }
}

// The fields that this is read as, as the first of twelve lines. They're none if it's refused.
fn fields_read(line: Str) -> List<Text>? {
  drafts = read_lines(([Text(line)] + plant_lines.lines()[1..]).join("\n")) catch _ { return none }
  Draft { name, unit, face, start, end, worth, low, high, is_tagged } = drafts[0]
  [name, unit, face, start, end, worth, low, high] + if is_tagged { ["out"] } else { [] }
}

test "a spreadsheet's row is read as just its own cells, or refused, wherever it has commas" {
  var rng = random.new(1)
  for _ in 0..3000 {
    cells = List.filled_by(
      2 + rng.below(9),
      _ => Text(["7", "7", "7", "", "out", "1,500", "1,2,3,4"][rng.below(7)]),
    )

    // With only one cell filled in, it's a line of commas.
    if cells.count(it => not it.is_empty()) < 2 { continue }
    expect fields_read(cells.join("\t")) == match cells[min(8, cells.size)..] {
      [] if cells.size == 8 => some(cells)
      [""] => some(List<Text>() + cells[..8])
      ["out"] => some(cells)
      else => none
    }
  }
}

test "however a line's fields are parted, it's read just when that's all by commas or all by tabs" {
  fields: List<Text> = ["flow", "m³/h", "round", "0", "2000", "100", "600", "1500", "out"]
  (count, comma) = (each(8, 9), each(",", ",\t", "\t,", " \t,\t "))
  for tabs in 0..1 << (count - 1) {
    var line = copy fields[0]
    for i in 1..count {
      line += (if (tabs >> (i - 1)) & 1 == 1 { "\t" } else { comma }) + fields[i]
    }

    // With one bare comma among nine fields, it's a row of eight cells, as in the test above.
    if line.split('\t').list().size == 8 and count == 9 and comma == "," { continue }
    is_uniform = tabs == 0 or tabs == (1 << (count - 1)) - 1
    expect fields_read(line) == if is_uniform { some(List<Text>() + fields[..count]) } else { none }
  }
}
