import ./instrument { built_in }
import ./samples { lines_with_tags, plant_lines, setup_of }

fn problems_in(drafts: [Draft]) -> List<Text> {
  _ = Setup.of(drafts) catch refusal {
    return refusal.problems.map(it => "{it.place.name}: {it.reason}")
  }

  []
}

fn with_first(draft: Draft) -> List<Draft> { [draft] + read_lines(plant_lines)[1..] }

test "the built-in twelve are accepted as they are" {
  drafts = built_in.map(it => Draft.of(it))
  for index, instrument in Setup.of(drafts).instruments {
    expect Instrument { ..instrument, id: built_in[index].id } == built_in[index]
  }
}

test "a setup is written as it was pasted, with its numbers as a dial prints them" {
  expect setup_of(plant_lines).text() == plant_lines
  expect setup_of(plant_lines.replace("0.2,6.5", ".20,06.50")).text() == plant_lines
}

test "each field that can't be read has its own reason" {
  flow = read_lines(plant_lines)[0]
  (draft, reason) = each(
    (Draft { ..flow, name: " \u{a0}" }, "It needs a name."),
    (Draft { ..flow, name: "Fifteen letters" }, "The name has more than 14 characters."),
    (Draft { ..flow, name: "Flow, raw" }, "The name can't have a comma, a tab or a line break."),
    (Draft { ..flow, unit: "m³/hour" }, "The unit has more than 6 characters."),
    (Draft { ..flow, unit: "m\th" }, "The unit can't have a comma, a tab or a line break."),
    (Draft { ..flow, face: "square" }, "The face must be round, fan or upright."),
    (Draft { ..flow, start: "-10" }, "The start can't be negative."),
    (Draft { ..flow, start: "" }, "The start must be a number, with at most two decimals."),
    (Draft { ..flow, end: "10000" }, "The end can't be more than 9999."),
    (
      Draft { ..flow, worth: "0.025" },
      "The tick's worth must be a number, with at most two decimals.",
    ),
    (Draft { ..flow, low: "none" }, "The low limit must be a number, with at most two decimals."),
    (
      Draft { ..flow, high: "1,500" },
      "The high limit must be a number, with at most two decimals.",
    ),
  )
  expect problems_in(with_first(draft)) == ["a1: {reason}"]
}

test "names and units are measured in characters, and a unit may be empty" {
  name = each("X", " Fourteen chars ", "é".repeat(14), "e\u{301}".repeat(14), "水".repeat(14))
  unit = each("", "µS/cm²")
  expect problems_in(with_first(Draft { ..read_lines(plant_lines)[0], name, unit })) == []
}

// These are a soft hyphen, joiners, direction marks, fillers, a variation selector and a tag.
test "no invisible character makes a name, though a name may have one" {
  unseen = each(
    "\u{ad}",
    "\u{34f}",
    "\u{200d}",
    "\u{200e}",
    "\u{202e}",
    "\u{115f}",
    "\u{3164}",
    "\u{fe0f}",
    "\u{e0041}",
  )
  flow = read_lines(plant_lines)[0]
  for name in [Text(unseen), "{unseen}\u{a0}{unseen}", unseen.repeat(20)] {
    expect problems_in(with_first(Draft { ..flow, name })) == ["a1: It needs a name."]
  }

  expect problems_in(with_first(Draft { ..flow, name: "{unseen}a{unseen}" })) == []
}

test "two gauges can't have one name, in any case" {
  (first, second) = each(("outlet PH", "Outlet pH"), ("débit", "DÉBIT"))
  lines = plant_lines.replace("Outlet pH", second).replace("Inlet pH", first)
  expect problems_in(read_lines(lines)) == [
    "a3: It has the same name as the gauge at the bottom right corner.",
    "c4: It has the same name as the gauge at the top row, second from right.",
  ]
}

test "whatever is accepted is read back from its own text" (
  name: Text,
  unit: Text,
  is_tagged: Bool,
) {
  draft = Draft {
    ..read_lines(plant_lines)[0],
    name: name.first_bytes(14),
    unit: unit.first_bytes(6),
    is_tagged,
  }

  setup = Setup.of(with_first(draft)) catch _ { return }
  expect Setup.from_text(setup.text()) == setup
}

test "a tag stays with its gauge, whose other fields still have to be valid" {
  lines = lines_with_tags([:b2, :c2])
  expect Place.all.filter(place => setup_of(lines).at(place).is_tagged) == [:b2, :c2]
  expect setup_of(lines).text() == lines
  expect problems_in(read_lines(lines.replace("5,,70,out", "3,,70,out")))
    == ["b2: A tick's worth must be 1, 2, 2.5 or 5 times a power of ten."]
}

test "no text makes a setup by accident" (text: Text) { expect Setup.from_text(text) is none }

test "four gauges have to stay in service" {
  count = each(0..=12)
  drafts = read_lines(lines_with_tags(Place.all[..count]))
  if count <= 8 {
    expect Setup.of(drafts).drafts() == drafts
  } else {
    expect Setup.of(drafts) fails Refusal { problems: [], has_too_many_tags: true }
  }
}
