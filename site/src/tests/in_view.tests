// The whole panel is in view during a glance, and the page scrolls only to keep it so.
import test_tabs { BrowserTab, css, open_tab, wait }
import ./helpers/boxes { heights, resize_to, shows_the_panel, widths }
import ./helpers/operator { answer, asked_about, heading, open_panel, report }

with test_tabs

test "the whole panel is on the screen during a glance, in four columns" {
  set_time_limit(120s)
  (width, height) = each((360, 640), (844, 390), (820, 1100), (1280, 720))
  tab = open_tab("/")
  tab.resize(width, height)
  _ = open_panel(tab)
  board = tab.bounding_box(css(".board"))
  expect board.y >= 0.0 and board.y + board.height <= F64(height)
  expect tab.bounding_box(css("#a1")).y == tab.bounding_box(css("#a4")).y
  expect not tab.overflows_horizontally(css("html"))
}

test "on a phone, the next panel comes back into view after a long review" {
  set_time_limit(120s)
  tab = open_tab("/")
  tab.resize(360, 560)
  sights = open_panel(tab)
  report(tab, sights)
  answer(tab, asked_about(tab, sights).value)
  tab.hover(css(".lesson h3"))
  expect tab.bounding_box(css(".board")).y < 0.0
  _ = open_panel(tab)
  expect tab.bounding_box(css(".board")).y >= 0.0
}

// These use the keys, since a click scrolls to its target.
test "in a short, narrow window, the panel stays in view through each glance of a round" {
  set_time_limit(120s)
  (width, height) = each((412, 330), (360, 340), (479, 320), (412, 350), (320, 320))
  tab = open_tab("/")
  tab.resize(width, height)
  tab.set_frame_rate(4)
  for _ in 0..8 {
    tab.press("enter")
    for pause in [1200ms, 2s] {
      wait(pause)
      board = tab.bounding_box(css(".board"))
      expect heading(tab) == "Scan the panel"
      expect board.y >= 0.0 and board.y + board.height <= F64(height)
    }

    tab.press("enter")
    expect heading(tab) == "Which were out of range?"
    wait(1s)
    tab.press("enter")
    wait(1s)
  }
}

test "in a window that's too small for the panel, it stays where it was at Get ready" {
  set_time_limit(120s)
  tab = open_tab("/")
  tab.resize(320, 256)
  tab.press("enter")
  board = tab.bounding_box(css(".board"))
  for pause in [1200ms, 9s] {
    wait(pause)
    expect heading(tab) == "Scan the panel" and tab.bounding_box(css(".board")) == board
  }
}

// Presses Enter until the next panel is about to open.
fn get_ready(tab: BrowserTab) {
  while heading(tab) != "Get ready" {
    wait(550ms)
    tab.press("enter")
  }
}

// What the operator does during "Get ready".
type Fidget = nothing | scroll_down | click_the_panel

test "in every window, a glance has the whole panel from its start, even if the window is turned" {
  set_time_limit(240s)
  width = each(widths)
  tab = open_tab("/")
  tab.set_frame_rate(4)
  var turn = width
  wrong = (heights + [340, 363]).filter(height => {
    window = resize_to(tab, width, height)
    get_ready(tab)
    turn += 1
    match Fidget.all[turn % Fidget.all.size] {
      :nothing => {}
      :scroll_down => tab.scroll_by(css(".shutter"), 0.0, 500.0)
      :click_the_panel => tab.click(css(".shutter"))
    }

    wait(1200ms)
    is_shown = shows_the_panel(tab, window)
    turned = resize_to(tab, height, width)
    wait(1s)
    is_still_shown = shows_the_panel(tab, turned)
    tab.press(if turn % 2 == 0 { "enter" } else { "space" })
    not (is_shown and is_still_shown and heading(tab) == "Which were out of range?")
  })

  expect wrong == []
}

test "in any smaller window, the page stays just where the operator left it at Get ready" {
  set_time_limit(240s)
  (width, height) = each((320, 256), (319, 319), (240, 320), (479, 200), (640, 256), (1280, 300))
  tab = open_tab("/")
  tab.set_frame_rate(4)
  tab.resize(width, height)
  for scrolled in [0.0, 60.0, -60.0] {
    get_ready(tab)
    tab.scroll_by(css(".shutter span"), 0.0, scrolled)
    board = tab.bounding_box(css(".board"))
    for pause in [1200ms, 5s] {
      wait(pause)
      expect heading(tab) == "Scan the panel" and tab.bounding_box(css(".board")) == board
    }

    tab.press("enter")
  }
}
