// Drilling with gauges that are tagged out of service. advice.tests has what tags do to the advice.
import test_tabs { BrowserTab, css, wait }
import ../rules/ladder { Standing }
import ../rules/samples { lines_with_tags, outlet_missed, plant_entry }
import ./helpers/eyes { only_text, places, see_panel, tags_on }
import ./helpers/fitter {
  both_records, choose, field, open_form, open_panel_with, open_plant, save_change, toggle_tags,
}
import ./helpers/history { History, neglect_of, save, save_plant, seven_panels }
import ./helpers/operator {
  answer, heading, open_panel, play_perfectly, proceed, report, trouble_in,
}

with test_tabs

fn open_tagged() -> BrowserTab { open_plant(lines: lines_with_tags([:b2, :c2])) }

fn without_needles(tab: BrowserTab, prefix: Str = "") -> List<Text> {
  places.filter(place => tab.count(css("#{prefix}{place} .needle")) == 0)
}

fn shows_two_tags(tab: BrowserTab, prefix: Str = "") -> Bool {
  tags_on(tab, prefix: prefix) == ["b2", "c2"]
    and without_needles(tab, prefix: prefix) == ["b2", "c2"]
    and tab.texts(css(":is(#{prefix}b2, #{prefix}c2):has(.dial) .name"))
      == ["Filter 2 DP", "UV dose"]
}

test "the preview, the warm-up and every phase show the two tags, and never their needles" {
  set_time_limit(240s)
  tab = open_plant()
  toggle_tags(tab, ["b2", "c2"])
  expect shows_two_tags(tab, prefix: "preview-")
  tab.click("Drill")
  if each(false, true) {
    tab.reload()
    tab.click("Bare dials")
  }

  expect shows_two_tags(tab) and trouble_in(see_panel(tab)).size == 1
  for _ in 0..8 {
    trouble = trouble_in(open_panel(tab))
    expect shows_two_tags(tab)
    proceed(tab)
    expect tags_on(tab) == ["b2", "c2"]
    tab.press("q")
    proceed(tab)
    expect tags_on(tab) == ["b2", "c2"]
    answer(tab, 0.0)
    expect shows_two_tags(tab)
    expect tab.texts(css(":is([data-callout=caught], [data-callout=missed]) .name"))
      == trouble.map(it => it.name)
  }

  proceed(tab)
  choose(tab, "Practice panel")
  expect open_panel(tab).size == 12 and tags_on(tab) == []
}

test "they're the same in a window 320 pixels wide, where nothing spills" {
  set_time_limit(120s)
  tab = open_tagged()
  tab.resize(320, 480)
  spills = css("html, .window, .service-tag")
  open_form(tab)
  expect shows_two_tags(tab, prefix: "preview-") and not tab.overflows_horizontally(spills)
  tab.click("Drill")
  expect shows_two_tags(tab) and not tab.overflows_horizontally(spills)
  _ = open_panel(tab)
  expect shows_two_tags(tab)
  report(tab, [])
  expect shows_two_tags(tab) and not tab.overflows_horizontally(spills)
}

test "a tagged gauge's key and a click on it flag nothing" {
  set_time_limit(240s)
  tab = open_tagged()
  save_plant(tab, neglect_of(:a2))
  _ = open_panel_with(tab, "a2", value: 36.0)
  proceed(tab)
  tab.press("s")
  tab.click(css("#c2"))
  tab.press("w")
  expect tab.texts(css("[data-callout] .name")) == ["Raw turbidity"]
  expect tab.count(css(":is(#b2, #c2) .key")) == 0 and tab.count(css(".key")) == 10
  proceed(tab)
  answer(tab, 36.0)
  expect heading(tab) == "Caught, and read correctly" and tab.count(css(".half-lit")) == 1
}

test "nor do they move the focus, so Enter does what it would have done" {
  set_time_limit(120s)
  tab = open_tagged()
  _ = tab.bounding_box(css("#c2"))  // This moves the test to Chromium.
  _ = open_panel(tab)
  wait(11s)
  tab.click(css("#a1"))
  tab.press("s")
  expect tab.is_focused(css("#a1"))
  tab.press("w")
  tab.click(css("#c2"))
  expect tab.is_focused(css("#proceed"))
  tab.press("enter")
  expect tab.count(css("#reading")) == 1
}

test "in the warm-up, a click on a tagged gauge leaves the last verdict as it was" {
  tab = open_tagged()
  tab.click(css("#a1"))
  verdict = only_text(tab, ".try-it")
  tab.click(css("#b2"))
  expect only_text(tab, ".try-it") == verdict
    and tab.texts(css("[data-callout] .name")) == ["Raw flow"]
}

test "a tag that's refused along with its gauge never reaches the drill" {
  tab = open_plant()
  open_form(tab)
  tab.click(field("b2", "Out of service"))
  save_change(tab, "b2", "Tick's worth", "3")
  expect only_text(tab, "#refusal li").starts_with("Middle row, second from left: A tick's worth")
  tab.click("Drill")
  _ = open_panel(tab)
  expect without_needles(tab) == [] and tags_on(tab) == []
}

fn map_and_advice(tab: BrowserTab) -> List<Text> {
  tab.click("Blind spots")
  said = tab.texts(css(".advice li, #spot-c4 small"))
  tab.click("Drill")
  said
}

// dealer.tests has the odds for this same record.
test "tagging and untagging ask nothing, and keep the level, the panels and the advice" {
  set_time_limit(240s)
  tab = open_plant()
  save_plant(tab, History { standing: Standing { level: 3 }, entries: outlet_missed() })
  advice = "Look at the bottom right corner (Outlet pH). You missed trouble there 3 times in 3."
  tagged_advice = advice.replace("pH", "pH, out of service")
  toggle_tags(tab, ["c4"])
  expect only_text(tab, ".save-status") == "Saved." and both_records()[0] == ("Level 3", 20)
  expect map_and_advice(tab) == [tagged_advice, "missed 3 of 3", "out of service"]

  for _ in 0..8 { _ = play_perfectly(tab) }
  expect map_and_advice(tab) == [tagged_advice, "missed 3 of 3", "out of service"]

  records = both_records()
  toggle_tags(tab, ["c4"])
  expect only_text(tab, ".save-status") == "Saved." and both_records() == records
  expect map_and_advice(tab) == [advice, "missed 3 of 3"] and records[0].1 == 28
  proceed(tab)
  expect open_panel(tab).size == 12 and without_needles(tab) == []
}

test "only the plant's map says what's out of service, and only at those places" {
  tab = open_tagged()
  save(tab, seven_panels())
  save_plant(tab, History { entries: [plant_entry([], [])] })
  tab.click("Blind spots")
  expect places.filter(it => tab.has_text(css("#spot-{it}"), "out of service")) == ["b2", "c2"]
  expect tab.attribute(css("#spot-c2"), "aria-label")
    == "bottom row, second from left (UV dose): not tested, out of service"

  tab.click("Drill")
  choose(tab, "Practice panel")
  tab.click("Blind spots")
  expect not tab.has_text(css(".map"), "out of service")
}
