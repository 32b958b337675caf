// The drill and the report from the keyboard, and what's said of the keys.
import test_tabs { BrowserTab, css, open_blank_tab, open_tab, wait }
import ./helpers/eyes { places }
import ./helpers/history { open_with, seven_panels }
import ./helpers/operator { heading, open_panel }

with test_tabs

test "each key flags the gauge that's in its own row and column" {
  tab = open_tab("/")
  _ = open_panel(tab)
  wait(11s)
  for index, letter in "q w e r a s d f z x c v".words().list() {
    tab.press(letter)
    expect tab.count(css("#{places[index]} .callout")) == 1
      and tab.count(css(".callout")) == index + 1
  }
}

test "a panel can be flagged and reported with the keys alone" {
  tab = open_tab("/")
  tab.press("enter")
  wait(2s)
  tab.press("q")
  wait(10s)
  expect tab.count(css(".callout")) == 0
  for letter in ["r", "s", "z", "s"] { tab.press(letter) }
  expect tab.texts(css("#a4 .callout, #c1 .callout")) == ["Flagged", "Flagged"]
    and tab.count(css(".callout")) == 2
  tab.press("enter")
  expect tab.is_focused(css("#reading"))
}

test "after a click and a letter, Enter reports both gauges" {
  tab = open_tab("/")
  _ = open_panel(tab)
  wait(11s)
  tab.click(css("#b2"))
  tab.press("q")
  tab.press("enter")
  expect tab.count(css(".callout")) == 2 and tab.is_focused(css("#reading"))
}

test "wherever the focus was, letters and then Enter report just what's flagged" {
  set_time_limit(120s)
  clicked = each(places.map(place => "#{place}") + [".desk h2", "h1", "[aria-selected=true]"])
  tab = open_tab("/")
  tab.click("Start a round")
  wait(12s)
  tab.click(css(clicked))
  for letter in ["w", "x"] { tab.press(letter) }
  flagged = tab.texts(css("[data-callout] .name"))
  tab.press("enter")
  expect tab.count(css("#reading")) == 1 and tab.texts(css("[data-callout] .name")) == flagged
}

test "Enter can't skip Get ready, and Space ends a glance only after its first half second" {
  tab = open_tab("/")
  tab.press("enter")
  wait(600ms)
  tab.press("enter")
  expect heading(tab) == "Get ready"
  wait(800ms)  // The glance opens at 1.2 seconds.
  tab.press("space")
  expect heading(tab) == "Scan the panel"
  wait(600ms)
  tab.press("space")
  expect heading(tab) == "Which were out of range?"
}

test "a key that's held down ends the glance, and doesn't go on to report the panel" {
  key = each("enter", "space")
  tab = open_tab("/")
  _ = tab.bounding_box(css("#a1"))  // This moves the test to Chromium.
  _ = open_panel(tab)
  wait(1s)
  tab.key_down(key)
  wait(1s)
  tab.key_repeat(key)
  tab.key_up(key)
  expect tab.is_visible("Which were out of range?")
}

test "a tablet isn't told to press letters that it doesn't show" {
  set_time_limit(120s)
  tab = open_blank_tab()
  tab.add_touch_screen()
  tab.visit("/")
  tab.resize(1024, 768)
  tab.click("Start a round")
  wait(12s)
  expect tab.texts(css(".key")).is_empty() and not tab.has_text(css(".desk"), "press the letters")
}

test "on any device, the letters are shown just when the instructions mention them" {
  set_time_limit(120s)
  has_mouse = each(true, false)
  tab = open_blank_tab()
  if not has_mouse { tab.add_touch_screen() }
  tab.visit("/")
  tab.click("Start a round")
  wait(12s)
  for width in [360, 640, 767, 768, 769, 1280] {
    tab.resize(width, 800)
    is_mentioned = tab.has_text(css(".desk"), "press the letters")
    expect tab.texts(css(".key")).size == if is_mentioned { 12 } else { 0 }
    expect is_mentioned == (has_mouse and width >= 768)
  }
}

test "the keys can bring up what happened on a panel in the chart" {
  tab = open_with(seven_panels())
  tab.click("Blind spots")
  tab.press_in("Erase my record", "shift+tab")
  for _ in 0..12 {
    if tab.count(css(".chart :focus")) == 0 { tab.press("shift+tab") }
  }

  expect tab.texts(css(".bar-details")) == ["Level 3, 8 seconds: 2 false alarms"]
}

// A title shows only under a pointer. A tooltip shows for the focus too, if it can get there.
fn expect_no_tips_for_the_mouse_alone(tab: BrowserTab) {
  expect tab.count(css("body [title], svg title")) == 0
  expect tab.count(css("[data-tip]:not(button, input, [tabindex])")) == 0
}

test "no screen has a tip that only a mouse can bring up" {
  set_time_limit(120s)
  tab = open_with(seven_panels())
  while not tab.is_visible("Round complete") {
    expect_no_tips_for_the_mouse_alone(tab)
    wait(2s)
    expect_no_tips_for_the_mouse_alone(tab)
    if tab.is_visible("Nothing was wrong") { tab.press("q") }
    tab.click(css(".dock button:first-child"))
  }

  expect_no_tips_for_the_mouse_alone(tab)
  tab.click("Blind spots")
  expect_no_tips_for_the_mouse_alone(tab)
}

test "the arrows lead through the chart, to the same details that the mouse brings up" {
  set_time_limit(120s)
  tab = open_with(seven_panels())
  tab.click("Blind spots")
  for _ in 0..3 {
    if tab.count(css(".chart :focus")) == 0 { tab.press("tab") }
  }

  var by_key = List<Text>(), by_mouse = List<Text>()
  for _ in 0..7 {
    by_key += tab.texts(css(".bar-details"))
    tab.press("left")
  }

  for nth in reverse 1..=7 {
    tab.hover(css(".chart li:nth-child({nth})"))
    by_mouse += tab.texts(css(".bar-details"))
  }

  expect by_key == by_mouse and Set.of(by_key).size == 7
}
