// Windows of many sizes, and where things are in them. A test that uses these runs in Chromium.
import test_tabs { BoundingBox, BrowserTab, css }
import ./operator { heading }

// These run from the smallest phones to a desk's screen, and lie on both sides of each size at
// which the styles change.
pub const widths: List<Int> = [320, 360, 479, 480, 568, 639, 640, 667, 740, 844, 932, 1024, 1280]
pub const heights: List<Int> = [320, 375, 479, 480, 576, 640, 720, 1024]

// No phone is shorter than 480 pixels on its longer side.
pub fn windows() -> List<(Int, Int)> {
  widths
    .flat_map(width => heights.map(height => (width, height)))
    .filter(((width, height)) => max(width, height) >= 480)
}

// Gives the window this size, and returns its box.
pub fn resize_to(tab: BrowserTab, width: Int, height: Int) -> BoundingBox {
  tab.resize(width, height)
  BoundingBox { x: 0.0, y: 0.0, width: F64(width), height: F64(height) }
}

// Tries each size in turn, and returns those at which something is wrong in the window.
pub fn wrong_among(
  tab: BrowserTab,
  sizes: [(Int, Int)],
  is_wrong: fn(BoundingBox) -> Bool,
) -> List<(Int, Int)> {
  sizes.filter(((width, height)) => is_wrong(resize_to(tab, width, height)))
}

// Chromium lays things out in fractions of a pixel, and scrolls by whole ones. Hence the slack.
pub fn is_inside(inner: BoundingBox, outer: BoundingBox, slack: F64 = 1.0) -> Bool {
  inner.x > outer.x - slack
    and inner.y > outer.y - slack
    and inner.x + inner.width < outer.x + outer.width + slack
    and inner.y + inner.height < outer.y + outer.height + slack
}

// Whether a glance is running, with every gauge in the window and uncovered.
pub fn shows_the_panel(tab: BrowserTab, window: BoundingBox) -> Bool {
  (mounts, covers) = (tab.bounding_boxes(css(".mount")), tab.bounding_boxes(css(".shutter, .desk")))
  heading(tab) == "Scan the panel"
    and mounts.all(mount => is_inside(mount, window) and not covers.any(it => it.overlaps(mount)))
}

// Whether the buttons are in the window, and so are these parts of the desk, above them.
pub fn shows_on_the_desk(tab: BrowserTab, parts: Str, window: BoundingBox) -> Bool {
  (desk, dock) = (tab.bounding_box(css(".desk")), tab.bounding_box(css(".dock")))
  tab.bounding_boxes(css(".dock button")).all(box => is_inside(box, window))
    and tab.bounding_boxes(css(parts)).all(
      box => is_inside(box, window) and is_inside(box, desk) and box.y + box.height < dock.y + 1.0
    )
}
