// Drilling with gauges that are tagged out of service.
import test_tabs { BrowserTab, css, wait }
import ../rules/ladder { Standing }
import ../rules/place { Place }
import ../rules/samples { lines_with_tags, outlet_missed, plant_entry }
import ./helpers/eyes { only_text, places, see_panel, tags_on }
import ./helpers/fitter { both_records, choose, field, open_form, open_panel_with, open_plant, save_change, toggle_tags }
import ./helpers/history { History, neglect_of, save, save_plant, seven_panels }
import ./helpers/operator { answer, heading, open_panel, play_perfectly, play_without_flags, proceed, report, trouble_in }

with test_tabs

fn open_tagged() -> BrowserTab { open_plant(lines: lines_with_tags([:b2, :c2])) }

fn without_needles(tab: BrowserTab, prefix: Str = "") -> List<Text> {
  places.filter(place => tab.count(css("#{prefix}{place} .needle")) == 0)
}

fn shows_two_tags(tab: BrowserTab, prefix: Str = "") -> Bool {
  tags_on(tab, prefix: prefix) == ["b2", "c2"]
    and without_needles(tab, prefix: prefix) == ["b2", "c2"]
    and tab.texts(css(":is(#{prefix}b2, #{prefix}c2):has(.dial) .name"))
      == ["Filter 2 DP", "UV dose"]
}

test "the preview, the warm-up and every phase show the two tags, and never their needles" {
  set_time_limit(240s)
  tab = open_plant()
  toggle_tags(tab, ["b2", "c2"])
  expect shows_two_tags(tab, prefix: "preview-")
  tab.click("Drill")
  if each(false, true) {
    tab.reload()
    tab.click("Bare dials")
  }

  expect shows_two_tags(tab) and trouble_in(see_panel(tab)).size == 1
  for _ in 0..8 {
    trouble = trouble_in(open_panel(tab))
    expect shows_two_tags(tab)
    proceed(tab)
    expect tags_on(tab) == ["b2", "c2"]
    tab.press("q")
    proceed(tab)
    expect tags_on(tab) == ["b2", "c2"]
    answer(tab, 0.0)
    expect shows_two_tags(tab)
    expect tab.texts(css(":is([data-tag=caught], [data-tag=missed]) .name"))
      == trouble.map(it => it.name)
  }

  proceed(tab)
  choose(tab, "Practice panel")
  expect open_panel(tab).size == 12 and tags_on(tab) == []
}

test "they're the same in a window 320 pixels wide, where nothing spills" {
  set_time_limit(120s)
  tab = open_tagged()
  tab.resize(320, 480)
  spills = css("html, .window, .service-tag")
  open_form(tab)
  expect shows_two_tags(tab, prefix: "preview-") and not tab.overflows_horizontally(spills)
  tab.click("Drill")
  expect shows_two_tags(tab) and not tab.overflows_horizontally(spills)
  _ = open_panel(tab)
  expect shows_two_tags(tab)
  report(tab, [])
  expect shows_two_tags(tab) and not tab.overflows_horizontally(spills)
}

test "a tagged gauge's key and a click on it flag nothing" {
  set_time_limit(240s)
  tab = open_tagged()
  save_plant(tab, neglect_of(:a2))
  _ = open_panel_with(tab, "a2", value: 36.0)
  proceed(tab)
  tab.press("s")
  tab.click(css("#c2"))
  tab.press("w")
  expect tab.texts(css("[data-tag] .name")) == ["Raw turbidity"]
  expect tab.count(css(":is(#b2, #c2) .key")) == 0 and tab.count(css(".key")) == 10
  proceed(tab)
  answer(tab, 36.0)
  expect heading(tab) == "Caught, and read correctly" and tab.count(css(".half-lit")) == 1
}

test "nor do they move the focus, so Enter does what it would have done" {
  set_time_limit(120s)
  tab = open_tagged()
  _ = tab.bounding_box(css("#c2"))  // This moves the test to Chromium.
  _ = open_panel(tab)
  wait(11s)
  tab.click(css("#a1"))
  tab.press("s")
  expect tab.is_focused(css("#a1"))
  tab.press("w")
  tab.click(css("#c2"))
  expect tab.is_focused(css("#proceed"))
  tab.press("enter")
  expect tab.count(css("#reading")) == 1
}

test "in the warm-up, a click on a tagged gauge leaves the last verdict as it was" {
  tab = open_tagged()
  tab.click(css("#a1"))
  verdict = only_text(tab, ".try-it")
  tab.click(css("#b2"))
  expect only_text(tab, ".try-it") == verdict and tab.texts(css("[data-tag] .name")) == ["Raw flow"]
}

test "a tag that's refused along with its gauge never reaches the drill" {
  tab = open_plant()
  open_form(tab)
  tab.click(field("b2", "Out of service"))
  save_change(tab, "b2", "Tick's worth", "3")
  expect only_text(tab, "#refusal li").starts_with("Middle row, second from left: A tick's worth")
  tab.click("Drill")
  _ = open_panel(tab)
  expect without_needles(tab) == [] and tags_on(tab) == []
}

fn map_and_advice(tab: BrowserTab) -> List<Text> {
  tab.click("Blind spots")
  said = tab.texts(css(".advice li, #spot-c4 small"))
  tab.click("Drill")
  said
}

// dealer.tests has the odds for this same record.
test "tagging and untagging ask nothing, and keep the level, the panels and the advice" {
  set_time_limit(240s)
  tab = open_plant()
  save_plant(tab, History { standing: Standing { level: 3 }, entries: outlet_missed() })
  advice = "Look at the bottom right corner (Outlet pH). You missed trouble there 3 times in 3."
  tagged_advice = advice.replace("pH", "pH, out of service")
  toggle_tags(tab, ["c4"])
  expect only_text(tab, ".save-status") == "Saved." and both_records()[0] == ("Level 3", 20)
  expect map_and_advice(tab) == [tagged_advice, "missed 3 of 3", "out of service"]

  for _ in 0..8 { _ = play_perfectly(tab) }
  expect map_and_advice(tab) == [tagged_advice, "missed 3 of 3", "out of service"]

  records = both_records()
  toggle_tags(tab, ["c4"])
  expect only_text(tab, ".save-status") == "Saved." and both_records() == records
  expect map_and_advice(tab) == [advice, "missed 3 of 3"] and records[0].1 == 28
  proceed(tab)
  expect open_panel(tab).size == 12 and without_needles(tab) == []
}

const outlet = "Look at the bottom right corner (Outlet pH). You missed trouble there 5 times in 5."
const tagged_outlet = "Look at the bottom right corner (Outlet pH, out of service). You missed trouble there 5 times in 5."
const raw_flow = "Look at the top left corner (Raw flow). You missed trouble there 4 times in 4."

// Outlet pH was missed 5 times in 5, Raw flow every time, and each other gauge 0 times in 2.
fn two_missed(raw_flow_misses: Size) -> History {
  caught = Place.all[1..11].flat_map(it => List.filled(2, plant_entry([it], [it])))
  History {
    entries: List.filled(5, plant_entry([:c4], []))
      + List.filled(raw_flow_misses, plant_entry([:a1], []))
      + caught,
  }
}

test "a tagged gauge's advice says so, and comes after that for the worst in service" {
  set_time_limit(120s)
  (tagged, misses, advice): (List<Place>, Size, List<Text>) = each(
    ([], 4, [outlet]),
    ([:c4], 4, [raw_flow, tagged_outlet]),
    ([:a1, :c4], 4, [tagged_outlet]),
    ([:c4], 2, [tagged_outlet]),
    ([:a1], 4, [outlet]),
  )
  tab = open_plant(lines: lines_with_tags(tagged))
  save_plant(tab, two_missed(misses))
  tab.click("Blind spots")
  expect tab.texts(css(".report .advice li")) == advice
}

test "a tagged place that's a blind spot is named in place of its zone, like any other" {
  (misses, advice): (Size, Text) = each(
    (
      3,
      "Look at the bottom right corner (Outlet pH, out of service). You missed trouble there 3 times in 3.",
    ),
    (2, "Look at the corners of the panel. You missed trouble there 5 times in 5."),
  )
  missed = List.filled(misses, Place.c4) + [:a1, :a4, :c1]
  caught = Place.all.filter(it => it.zone != :corner)[..6].map(it => plant_entry([it], [it]))
  tab = open_plant(lines: lines_with_tags([:c4]))
  save_plant(tab, History { entries: missed.map(it => plant_entry([it], [])) + caught })
  tab.click("Blind spots")
  expect tab.texts(css(".report .advice li")) == [advice]
}

test "a round's summary keeps the round's own names" {
  set_time_limit(120s)
  tab = open_plant()
  for _ in 0..8 { play_without_flags(tab) }
  proceed(tab)
  save_plant(tab, two_missed(4))
  save_change(tab, "c4", "Name", "Final pH")
  tab.click("Drill")
  expect tab.texts(css(".desk .advice li")) == [outlet]
}

test "a round's summary goes by the tags that are saved, and not by the round's own" {
  set_time_limit(120s)
  was_tagged = each(false, true)
  tab = open_plant(lines: lines_with_tags(if was_tagged { [Place.c4] } else { List<Place>() }))
  for _ in 0..8 { play_without_flags(tab) }
  proceed(tab)
  save_plant(tab, two_missed(4))
  toggle_tags(tab, ["c4"])
  tab.click("Drill")
  advice: List<Text> = if was_tagged { [outlet] } else { [raw_flow, tagged_outlet] }
  expect tab.texts(css(".desk .advice li")) == advice
}

test "only the plant's map says what's out of service, and only at those places" {
  tab = open_tagged()
  save(tab, seven_panels())
  save_plant(tab, History { entries: [plant_entry([], [])] })
  tab.click("Blind spots")
  expect places.filter(it => tab.has_text(css("#spot-{it}"), "out of service")) == ["b2", "c2"]
  expect tab.attribute(css("#spot-c2"), "aria-label")
    == "bottom row, second from left (UV dose): not tested, out of service"

  tab.click("Drill")
  choose(tab, "Practice panel")
  tab.click("Blind spots")
  expect not tab.has_text(css(".map"), "out of service")
}
