// What an operator needs has to be legible in any window, and not only in a few well-known ones.
import test_tabs { BoundingBox, BrowserTab, css, open_tab, wait }
import ./history { open_with_text }
import ./operator { open_panel }

with test_tabs

// These run from the smallest phones to a desk's screen, and lie on both sides of each size at
// which the styles change.
const widths: List<Int> = [320, 360, 479, 480, 568, 639, 640, 667, 740, 844, 932, 1024, 1280]
const heights: List<Int> = [320, 375, 479, 480, 576, 640, 720, 1024]

// No phone is shorter than 480 pixels on its longer side.
fn windows() -> List<(Int, Int)> {
  widths
    .flat_map(width => heights.map(height => (width, height)))
    .filter(((width, height)) => max(width, height) >= 480)
}

// Chromium lays things out in fractions of a pixel, and scrolls by whole ones.
fn is_inside(inner: BoundingBox, outer: BoundingBox) -> Bool {
  inner.x > outer.x - 1.0
    and inner.y > outer.y - 1.0
    and inner.x + inner.width < outer.x + outer.width + 1.0
    and inner.y + inner.height < outer.y + outer.height + 1.0
}

test "in every window, each gauge's name and limits are whole, and under its own dial" {
  set_time_limit(240s)
  tab = open_tab("/")
  _ = open_panel(tab)
  wrong = windows().filter(((width, height)) => {
    tab.resize(width, height)
    (mounts, dials) = (tab.bounding_boxes(css(".mount")), tab.bounding_boxes(css(".dial")))
    [".name", ".limits"].any(selector => {
      words = tab.bounding_boxes(css(selector))
      any i in 0..12 {
        not is_inside(words[i], mounts[i]) or words[i].y < dials[i].y + dials[i].height
      }
    }) or tab.overflows_horizontally(css(".plate, .name, .limits"))
  })

  expect wrong == []
}

// At 50 pixels, the closest ticks are a pixel and a half apart.
test "in every window, the whole panel is in sight, and each dial is big enough to judge" {
  set_time_limit(240s)
  tab = open_tab("/")
  _ = open_panel(tab)
  wrong = windows().filter(((width, height)) => {
    tab.resize(width, height)
    window = BoundingBox { x: 0.0, y: 0.0, width: F64(width), height: F64(height) }
    not is_inside(tab.bounding_box(css(".board")), window)
      or tab.overflows_horizontally(css("html"))
      or tab.bounding_boxes(css(".dial")).any(dial => min(dial.width, dial.height) < 50.0)
  })

  expect wrong == []
}

// Whether the buttons are on the screen, and so are these parts of the desk, above them.
fn shows(tab: BrowserTab, parts: Str, width: Int, height: Int) -> Bool {
  (desk, dock) = (tab.bounding_box(css(".desk")), tab.bounding_box(css(".dock")))
  window = BoundingBox { x: 0.0, y: 0.0, width: F64(width), height: F64(height) }
  tab.bounding_boxes(css(".dock button")).all(box => is_inside(box, window))
    and tab.bounding_boxes(css(parts)).all(
      box => is_inside(box, window) and is_inside(box, desk) and box.y + box.height < dock.y + 1.0
    )
}

test "in every window, word of a lost record is in sight, and covers none of the panel" {
  set_time_limit(240s)
  tab = open_with_text("not a record")
  is_glancing = each(false, true)
  if is_glancing { _ = open_panel(tab) }
  wrong = windows().filter(((width, height)) => {
    tab.resize(width, height)
    window = BoundingBox { x: 0.0, y: 0.0, width: F64(width), height: F64(height) }
    board = tab.bounding_box(css(".board"))
    tab.bounding_box(css(".lost-record")).overlaps(board)
      or not (is_inside(board, window) and shows(tab, ".lost-record", width, height))
  })

  expect wrong == []
}

// Each height gets one panel of a round. This uses the keys, since a click scrolls to its target.
test "in every window, the whole question is in sight, and then its verdict" {
  set_time_limit(240s)
  width = each(widths)
  tab = open_tab("/")
  tab.set_frame_rate(4)
  question = ".desk h2, .close-up, .entry > *"
  wrong = windows().filter(window => window.0 == width).filter(((_, height)) => {
    tab.resize(width, height)
    tab.press("enter")
    wait(12s)
    for key in ["q", "enter"] { tab.press(key) }
    shows_question = shows(tab, question, width, height)
    tab.press("enter")
    shows_refusal = shows(tab, question, width, height)
    for key in ["tab", "enter"] {
      wait(1s)
      tab.press(key)
    }

    wait(1s)
    expect tab.count(css(".lesson")) == 1
    not (shows_question and shows_refusal and shows(tab, ".desk h2", width, height))
  })

  expect wrong == []
}
