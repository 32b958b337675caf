// What an operator needs has to be legible in any window, and not only in a few well-known ones.
import test_tabs { BrowserTab, css, open_tab, wait }
import ../rules/samples { lines_with_tags, plant_entry }
import ./helpers/boxes {
  heights, is_inside, resize_to, shows_on_the_desk, shows_the_panel, widths, windows, wrong_among,
}
import ./helpers/fitter { choose, open_plant, save_change }
import ./helpers/history { History, open_with_text, save_plant }
import ./helpers/operator { answer, heading, open_panel, play_without_flags, report }

with test_tabs

// The widest names, units and limits that a plant may have, in several scripts.
fn widest_lines() -> Text {
  letters = ["W", "M", "@", "水", "Ж", "😀"]
  List
    .filled_by(12, i => {
      letter = letters[i / 2]
      name = if i % 2 == 0 {
        letter.repeat(14)
      } else {
        "{letter.repeat(4)} {letter.repeat(4)} {letter.repeat(4)}"
      }

      "{name},{letter.repeat(6)},{["round", "fan", "upright"][i % 3]},2000,9000,250,4444,8888"
    })
    .join("\n")
}

type Gauges = practice | plant | widest

fn open_on(gauges: Gauges) -> BrowserTab {
  match gauges {
    :practice => open_tab("/")
    :plant => open_plant()
    :widest => open_plant(lines: widest_lines())
  }
}

test "in every window, each gauge's name and limits are whole, and under its own dial" {
  set_time_limit(360s)
  tab = open_on(each(Gauges.all))
  _ = open_panel(tab)
  wrong = wrong_among(tab, windows(), _ => {
    (mounts, dials) = (tab.bounding_boxes(css(".mount")), tab.bounding_boxes(css(".dial")))
    [".name", ".limits"].any(selector => {
      words = tab.bounding_boxes(css(selector))
      any i in 0..12 {
        not is_inside(words[i], mounts[i]) or words[i].y < dials[i].y + dials[i].height
      }
    }) or tab.overflows_horizontally(css(".plate, .name, .limits"))
  })

  expect wrong == []
}

// At 50 pixels, the closest ticks are a pixel and a half apart.
test "in every window, the whole panel is in sight, and each dial is big enough to judge" {
  set_time_limit(360s)
  tab = open_on(each(Gauges.all))
  _ = open_panel(tab)
  wrong = wrong_among(tab, windows(), window => {
    not is_inside(tab.bounding_box(css(".board")), window)
      or tab.overflows_horizontally(css("html"))
      or tab.bounding_boxes(css(".dial")).any(dial => min(dial.width, dial.height) < 50.0)
  })

  expect wrong == []
}

// The tags are on an upright dial at the edge, a round one and a fan.
test "in every window, a tag is whole, on its own dial, and no smaller than a name" {
  set_time_limit(360s)
  tagged = ":is(#a4, #b2, #b3)"
  tab = open_plant(lines: lines_with_tags([:a4, :b2, :b3]))
  _ = open_panel(tab)
  wrong = wrong_among(tab, windows(), _ => {
    (tags, dials) =
      (tab.bounding_boxes(css(".service-tag")), tab.bounding_boxes(css("{tagged} .dial")))
    name = tab.bounding_box(css("#a1 .name span"))
    tab.overflows_horizontally(css(".service-tag")) or any i in 0..3 {
      not is_inside(tags[i], dials[i]) or tags[i].height < 2.0 * name.height
    }
  })

  expect wrong == []
}

test "in every window, word of a lost record is in sight, and covers none of the panel" {
  set_time_limit(240s)
  tab = open_with_text("not a record")
  is_glancing = each(false, true)
  if is_glancing { _ = open_panel(tab) }
  wrong = wrong_among(tab, windows(), window => {
    board = tab.bounding_box(css(".board"))
    tab.bounding_box(css(".lost-record")).overlaps(board)
      or not (is_inside(board, window) and shows_on_the_desk(tab, ".lost-record", window))
  })

  expect wrong == []
}

test "the widest names don't spill from the question, the review, the report or the form" {
  set_time_limit(240s)
  (width, height) = each((320, 480), (568, 320), (1024, 720))
  tab = open_on(:widest)
  save_plant(
    tab,
    History { entries: List.filled(3, plant_entry([:a1], [])) },
    lines: widest_lines(),
  )
  tab.resize(width, height)
  spills = "html, .desk, .desk h2, .lesson, .advice li, .map li, .plate"
  report(tab, open_panel(tab)[..1])
  expect not tab.overflows_horizontally(css(spills))
  answer(tab, 9000.0)
  expect not tab.overflows_horizontally(css(spills))
  for screen in ["Blind spots", "My plant"] {
    tab.click(screen)
    expect not tab.overflows_horizontally(css(spills))
  }
}

// Each height gets one panel of a round. This uses the keys, since a click scrolls to its target.
test "in every window, the whole question is in sight, and then its verdict" {
  set_time_limit(240s)
  width = each(widths)
  tab = open_tab("/")
  tab.set_frame_rate(4)
  question = ".desk h2, .close-up, .entry > *"
  wrong = wrong_among(tab, windows().filter(size => size.0 == width), window => {
    tab.press("enter")
    wait(12s)
    for key in ["q", "enter"] { tab.press(key) }
    shows_question = shows_on_the_desk(tab, question, window)
    tab.press("enter")
    shows_refusal = shows_on_the_desk(tab, question, window)
    for key in ["tab", "enter"] {
      wait(1s)
      tab.press(key)
    }

    wait(1s)
    expect tab.count(css(".lesson")) == 1
    not (shows_question and shows_refusal and shows_on_the_desk(tab, ".desk h2", window))
  })

  expect wrong == []
}

// Presses Enter until the next panel is about to open.
fn get_ready(tab: BrowserTab) {
  while heading(tab) != "Get ready" {
    wait(550ms)
    tab.press("enter")
  }
}

// What the operator does during "Get ready".
type Fidget = nothing | scroll_down | click_the_panel

test "in every window, a glance has the whole panel from its start, even if the window is turned" {
  set_time_limit(240s)
  width = each(widths)
  tab = open_tab("/")
  tab.set_frame_rate(4)
  var turn = width
  wrong = (heights + [340, 363]).filter(height => {
    window = resize_to(tab, width, height)
    get_ready(tab)
    turn += 1
    match Fidget.all[turn % Fidget.all.size] {
      :nothing => {}
      :scroll_down => tab.scroll_by(css(".shutter"), 0.0, 500.0)
      :click_the_panel => tab.click(css(".shutter"))
    }

    wait(1200ms)
    is_shown = shows_the_panel(tab, window)
    turned = resize_to(tab, height, width)
    wait(1s)
    is_still_shown = shows_the_panel(tab, turned)
    tab.press(if turn % 2 == 0 { "enter" } else { "space" })
    not (is_shown and is_still_shown and heading(tab) == "Which were out of range?")
  })

  expect wrong == []
}

test "in any smaller window, the page stays just where the operator left it at Get ready" {
  set_time_limit(240s)
  (width, height) = each((320, 256), (319, 319), (240, 320), (479, 200), (640, 256), (1280, 300))
  tab = open_tab("/")
  tab.set_frame_rate(4)
  tab.resize(width, height)
  for scrolled in [0.0, 60.0, -60.0] {
    get_ready(tab)
    tab.scroll_by(css(".shutter span"), 0.0, scrolled)
    board = tab.bounding_box(css(".board"))
    for pause in [1200ms, 5s] {
      wait(pause)
      expect heading(tab) == "Scan the panel" and tab.bounding_box(css(".board")) == board
    }

    tab.press("enter")
  }
}

// Each thing that the page saves.
type Unsaved = dials | practice_panel | plant_panel | choice | setup

test "whatever couldn't be saved, the page says so, and no notice covers the panel or the button" {
  set_time_limit(360s)
  unsaved = each(Unsaved.all)
  tab = open_on(if unsaved is :dials | :practice_panel { :practice } else { :plant })
  tab.set_frame_rate(4)
  tab.set_storage_full(true)
  match unsaved {
    :dials => tab.click("Bare dials")
    :practice_panel | :plant_panel => play_without_flags(tab)
    :choice => choose(tab, "Practice panel")
    :setup => save_change(tab, "a1", "Name", "Intake flow")
  }

  for screen in ["Blind spots", "Drill"] { tab.click(screen) }
  _ = open_panel(tab)
  expect tab.count(css("[role=alert]"), showing: "couldn't be saved") == 1
  wrong = wrong_among(tab, windows() + [(320, 320), (412, 330)], window => {
    needed = tab.bounding_boxes(css(".board, .proceed")).filter(box => box.overlaps(window))
    not shows_the_panel(tab, window)
      or tab.bounding_boxes(css("[role=alert], [role=status]"))
        .any(notice => needed.any(box => box.overlaps(notice)))
  })

  expect wrong == []
}
