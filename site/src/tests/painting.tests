// dials.tests reads a dial's attributes. These ask Chromium where it put the shapes, so that a
// style sheet can't move or hide one unnoticed.
import test_tabs { BrowserTab, css, open_tab }
import ../rules/ladder { Standing }
import ./helpers/eyes { attribute, numeral, outline, places }
import ./helpers/history { History, open_with }
import ./helpers/shapes { Point, point_along }

with test_tabs

// A shape's box on the screen, in the units of its dial's drawing.
data Frame { left: F64, top: F64, right: F64, bottom: F64 }

fn frames(tab: BrowserTab, dial: Str, shapes: Str) -> List<Frame> {
  window = tab.bounding_box(css("{dial} svg"))
  unit = min(window.width, window.height) / 200.0
  (x, y) =
    (window.x + window.width / 2.0 - 100.0 * unit, window.y + window.height / 2.0 - 100.0 * unit)
  tab.bounding_boxes(css("{dial} {shapes}")).map(box => Frame {
    left: (box.x - x) / unit,
    top: (box.y - y) / unit,
    right: (box.x + box.width - x) / unit,
    bottom: (box.y + box.height - y) / unit,
  })
}

// Chromium turns a shape's box along with it, which leaves up to half the shape's width to spare.
fn Frame.fits(self, points: [Point]) -> Bool {
  gaps = [
    points.map(point => point.x - @left),
    points.map(point => point.y - @top),
    points.map(point => @right - point.x),
    points.map(point => @bottom - point.y),
  ]

  gaps.all(side => side.all(gap => gap > -0.1) and side.any(gap => gap < 7.0))
}

test "the needles, limit marks and numerals are painted where their attributes say" {
  set_time_limit(120s)
  tab = open_with(History { standing: Standing { level: 6 } })
  tab.resize(1600, 1000)
  for place in places {
    dial = "#{place}"
    for shape in [".needle", ".tick + .limit-mark", ".limit-mark + .limit-mark"] {
      expect frames(tab, dial, shape)[0].fits(outline(tab, "{dial} {shape}"))
    }

    for index, frame in frames(tab, dial, ".numeral") {
      middle = Point { x: (frame.left + frame.right) / 2.0, y: (frame.top + frame.bottom) / 2.0 }
      expect middle.distance_to(numeral(tab, "{dial} text:nth-of-type({index + 1})").center) < 2.0
    }
  }
}

test "each band's track is painted where its path says" {
  set_time_limit(120s)
  tab = open_tab("/")
  for place in places {
    path = attribute(tab, "#{place} .band", "d")
    track = List.filled_by(101, step => point_along(path, F64(step) / 100.0))
    expect frames(tab, "#{place}", ".band")[0].fits(track)
  }
}
