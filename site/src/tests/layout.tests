import test_tabs { css, open_tab, wait }
import ./helpers/history { open_with, seven_panels }
import ./helpers/operator { answer, asked_about, heading, open_panel, report }

with test_tabs

test "the whole panel is on the screen during a glance, in four columns" {
  set_time_limit(120s)
  (width, height) = each((360, 640), (844, 390), (820, 1100), (1280, 720))
  tab = open_tab("/")
  tab.resize(width, height)
  _ = open_panel(tab)
  board = tab.bounding_box(css(".board"))
  expect board.y >= 0.0 and board.y + board.height <= F64(height)
  expect tab.bounding_box(css("#a1")).y == tab.bounding_box(css("#a4")).y
  expect not tab.overflows_horizontally(css("html"))
}

test "on a phone, the next panel comes back into view after a long review" {
  set_time_limit(120s)
  tab = open_tab("/")
  tab.resize(360, 560)
  sights = open_panel(tab)
  report(tab, sights)
  answer(tab, asked_about(tab, sights).value)
  tab.hover(css(".lesson h3"))
  expect tab.bounding_box(css(".board")).y < 0.0
  _ = open_panel(tab)
  expect tab.bounding_box(css(".board")).y >= 0.0
}

test "the report fits the width of a phone" {
  set_time_limit(120s)
  tab = open_with(seven_panels())
  tab.resize(360, 640)
  tab.click("Blind spots")
  expect not tab.overflows_horizontally(css("html"))
}

test "on a small phone that's on its side, the limits fit their plates" {
  set_time_limit(120s)
  tab = open_tab("/")
  tab.resize(667, 375)
  _ = open_panel(tab)
  expect not tab.overflows_horizontally(css(".plate"))
}

test "the dials don't shrink to specks when a small phone is turned on its side" {
  set_time_limit(120s)
  tab = open_tab("/")
  tab.resize(568, 320)
  _ = open_panel(tab)
  expect tab.bounding_box(css("#a1 .dial")).height >= 50.0
}

test "on a phone, the buttons don't hide why an answer was refused" {
  set_time_limit(120s)
  tab = open_tab("/")
  tab.resize(360, 640)
  report(tab, open_panel(tab)[..1])
  tab.press("enter")
  expect not tab.bounding_box(css(".entry [role=alert]")).overlaps(tab.bounding_box(css(".dock")))
  expect not tab.bounding_box(css("#reading")).overlaps(tab.bounding_box(css(".dock")))
}

// These use the keys, since a click scrolls to its target.
test "in a short, narrow window, the panel stays in view through each glance of a round" {
  set_time_limit(120s)
  (width, height) = each((412, 330), (360, 340), (479, 320), (412, 350), (320, 320))
  tab = open_tab("/")
  tab.resize(width, height)
  tab.set_frame_rate(4)
  for _ in 0..8 {
    tab.press("enter")
    for pause in [1200ms, 2s] {
      wait(pause)
      board = tab.bounding_box(css(".board"))
      expect heading(tab) == "Scan the panel"
      expect board.y >= 0.0 and board.y + board.height <= F64(height)
    }

    tab.press("enter")
    expect heading(tab) == "Which were out of range?"
    wait(1s)
    tab.press("enter")
    wait(1s)
  }
}

test "in a window that's too small for the panel, it stays where it was at Get ready" {
  set_time_limit(120s)
  tab = open_tab("/")
  tab.resize(320, 256)
  tab.press("enter")
  board = tab.bounding_box(css(".board"))
  for pause in [1200ms, 9s] {
    wait(pause)
    expect heading(tab) == "Scan the panel" and tab.bounding_box(css(".board")) == board
  }
}

test "word that the browser can't save covers neither the panel nor the button, all round" {
  set_time_limit(240s)
  (width, height) = each((1280, 800), (1920, 950), (844, 340), (375, 600))
  tab = open_tab("/")
  tab.resize(width, height)
  tab.set_frame_rate(4)
  tab.set_storage_full(true)
  tab.click("Bare dials")
  tab.focus(css(".proceed"))
  while heading(tab) != "Round complete" {
    notice = tab.bounding_box(css("[role=alert]", showing: "couldn't be saved"))
    expect not tab.bounding_boxes(css(".board, .proceed")).any(box => box.overlaps(notice))
    expect notice.y > -1.0 and notice.y + notice.height < F64(height) + 1.0
    tab.press("enter")
    wait(2s)
  }
}
