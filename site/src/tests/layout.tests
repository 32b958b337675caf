// In any window, what an operator needs is whole and big enough, and nothing spills. in_view.tests
// has the scrolling, and notices.tests the warnings.
import test_tabs { BrowserTab, css, open_tab, wait }
import ../rules/samples { lines_with_tags, plant_entry }
import ./helpers/boxes { is_inside, shows_on_the_desk, widths, windows, wrong_among }
import ./helpers/eyes { places }
import ./helpers/fitter { open_plant, save_change }
import ./helpers/history { History, open_with, save_plant, seven_panels }
import ./helpers/operator { answer, open_panel, report }

with test_tabs

// The widest names, units and limits that a plant may have, in several scripts.
fn widest_lines() -> Text {
  letters = ["W", "M", "@", "水", "Ж", "😀"]
  List
    .filled_by(12, i => {
      letter = letters[i / 2]
      name = if i % 2 == 0 {
        letter.repeat(14)
      } else {
        "{letter.repeat(4)} {letter.repeat(4)} {letter.repeat(4)}"
      }

      "{name},{letter.repeat(6)},{["round", "fan", "upright"][i % 3]},2000,9000,250,4444,8888"
    })
    .join("\n")
}

type Gauges = practice | plant | widest

fn open_on(gauges: Gauges) -> BrowserTab {
  match gauges {
    :practice => open_tab("/")
    :plant => open_plant()
    :widest => open_plant(lines: widest_lines())
  }
}

test "in every window, each gauge's name and limits are whole, and under its own dial" {
  set_time_limit(360s)
  tab = open_on(each(Gauges.all))
  _ = open_panel(tab)
  wrong = wrong_among(tab, windows(), _ => {
    (mounts, dials) = (tab.bounding_boxes(css(".mount")), tab.bounding_boxes(css(".dial")))
    [".name", ".limits"].any(selector => {
      words = tab.bounding_boxes(css(selector))
      any i in 0..12 {
        not is_inside(words[i], mounts[i]) or words[i].y < dials[i].y + dials[i].height
      }
    }) or tab.overflows_horizontally(css(".plate, .name, .limits"))
  })

  expect wrong == []
}

// At 50 pixels, the closest ticks are a pixel and a half apart.
test "in every window, the whole panel is in sight, and each dial is big enough to judge" {
  set_time_limit(360s)
  tab = open_on(each(Gauges.all))
  _ = open_panel(tab)
  wrong = wrong_among(tab, windows(), window => {
    not is_inside(tab.bounding_box(css(".board")), window)
      or tab.overflows_horizontally(css("html"))
      or tab.bounding_boxes(css(".dial")).any(dial => min(dial.width, dial.height) < 50.0)
  })

  expect wrong == []
}

test "on a small phone that's on its side, the limits fit their plates" {
  set_time_limit(120s)
  tab = open_tab("/")
  tab.resize(667, 375)
  _ = open_panel(tab)
  expect not tab.overflows_horizontally(css(".plate"))
}

test "the dials don't shrink to specks when a small phone is turned on its side" {
  set_time_limit(120s)
  tab = open_tab("/")
  tab.resize(568, 320)
  _ = open_panel(tab)
  expect tab.bounding_box(css("#a1 .dial")).height >= 50.0
}

// The tags are on an upright dial at the edge, a round one and a fan.
test "in every window, a tag is whole, on its own dial, and no smaller than a name" {
  set_time_limit(360s)
  tagged = ":is(#a4, #b2, #b3)"
  tab = open_plant(lines: lines_with_tags([:a4, :b2, :b3]))
  _ = open_panel(tab)
  wrong = wrong_among(tab, windows(), _ => {
    (tags, dials) =
      (tab.bounding_boxes(css(".service-tag")), tab.bounding_boxes(css("{tagged} .dial")))
    name = tab.bounding_box(css("#a1 .name span"))
    tab.overflows_horizontally(css(".service-tag")) or any i in 0..3 {
      not is_inside(tags[i], dials[i]) or tags[i].height < 2.0 * name.height
    }
  })

  expect wrong == []
}

// Each height gets one panel of a round. This uses the keys, since a click scrolls to its target.
test "in every window, the whole question is in sight, and then its verdict" {
  set_time_limit(240s)
  width = each(widths)
  tab = open_tab("/")
  tab.set_frame_rate(4)
  question = ".desk h2, .close-up, .entry > *"
  wrong = wrong_among(tab, windows().filter(size => size.0 == width), window => {
    tab.press("enter")
    wait(12s)
    for key in ["q", "enter"] { tab.press(key) }
    shows_question = shows_on_the_desk(tab, question, window)
    tab.press("enter")
    shows_refusal = shows_on_the_desk(tab, question, window)
    for key in ["tab", "enter"] {
      wait(1s)
      tab.press(key)
    }

    wait(1s)
    expect tab.count(css(".lesson")) == 1
    not (shows_question and shows_refusal and shows_on_the_desk(tab, ".desk h2", window))
  })

  expect wrong == []
}

test "on a phone, the buttons don't hide why an answer was refused" {
  set_time_limit(120s)
  tab = open_tab("/")
  tab.resize(360, 640)
  report(tab, open_panel(tab)[..1])
  tab.press("enter")
  expect not tab.bounding_box(css(".entry [role=alert]")).overlaps(tab.bounding_box(css(".dock")))
  expect not tab.bounding_box(css("#reading")).overlaps(tab.bounding_box(css(".dock")))
}

test "the report fits the width of a phone" {
  set_time_limit(120s)
  tab = open_with(seven_panels())
  tab.resize(360, 640)
  tab.click("Blind spots")
  expect not tab.overflows_horizontally(css("html"))
}

test "on a phone, the form fits, and each refusal comes into view" {
  set_time_limit(120s)
  tab = open_plant()
  tab.resize(320, 480)
  for end in ["1900", "1800"] {
    save_change(tab, "a1", "End", end)
    box = tab.bounding_box(css("#refusal"))
    expect box.y > -1.0 and box.y + box.height < 481.0
    expect not tab.overflows_horizontally(css("html"))
  }
}

test "the widest names don't spill from the question, the review, the report or the form" {
  set_time_limit(240s)
  (width, height) = each((320, 480), (568, 320), (1024, 720))
  tab = open_on(:widest)
  save_plant(
    tab,
    History { entries: List.filled(3, plant_entry([:a1], [])) },
    lines: widest_lines(),
  )
  tab.resize(width, height)
  spills = "html, .desk, .desk h2, .lesson, .advice li, .map li, .plate"
  report(tab, open_panel(tab)[..1])
  expect not tab.overflows_horizontally(css(spills))
  answer(tab, 9000.0)
  expect not tab.overflows_horizontally(css(spills))
  for screen in ["Blind spots", "My plant"] {
    tab.click(screen)
    expect not tab.overflows_horizontally(css(spills))
  }
}

// Whether these twelve things are laid out in reading order, in three rows of four.
fn is_in_rows_of_four(tab: BrowserTab, selectors: [Text]) -> Bool {
  boxes = selectors.map(selector => tab.bounding_box(css(selector)))
  every i in 1..12 {
    if i % 4 == 0 {
      boxes[i].y > boxes[i - 4].y and boxes[i].x == boxes[0].x
    } else {
      boxes[i].y == boxes[i - 1].y and boxes[i].x > boxes[i - 1].x
    }
  }
}

test "each place is in the same spot on the panel and on the map of misses" {
  set_time_limit(120s)
  tab = open_with(seven_panels())
  (width, height) = each((360, 640), (1280, 720))
  tab.resize(width, height)
  expect is_in_rows_of_four(tab, places.map(place => "#{place}"))
  tab.click("Blind spots")
  expect is_in_rows_of_four(tab, places.map(place => "#spot-{place}"))
}
