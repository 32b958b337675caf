// Reads a panel from its drawing alone, as an operator would. Nothing here uses the page's rules or
// its geometry, so a slip in those can't hide itself.
import test_tabs { BrowserTab, css }
import ./shapes { Point, corners_of, number, numbers, point_along, transformed }

pub const places: List<Text> = [
  "a1", "a2", "a3", "a4", "b1", "b2", "b3", "b4", "c1", "c2", "c3", "c4",
]

// A lone limit allows all of the scale on its other side.
pub data Sight { place: Text, name: Text, value: F64, low: F64, high: F64 }

pub fn Sight.is_out(self) -> Bool { @value < @low or @value > @high }

// An operator passes over a gauge that wears a tag.
pub fn see_panel(tab: BrowserTab) -> List<Sight> {
  tagged = tags_on(tab)
  places.filter(place => not tagged.has(place)).map(place => see(tab, place))
}

// `prefix` is "preview-" for the preview's gauges.
pub fn tags_on(tab: BrowserTab, prefix: Str = "") -> List<Text> {
  if tab.count(css(".service-tag")) == 0 { return [] }
  places.filter(place => tab.texts(css("#{prefix}{place} .service-tag")) == ["Out of service"])
}

pub fn see(tab: BrowserTab, place: Str) -> Sight {
  limits = only_text(tab, "#{place} .limits b").words().list()
  (low, high) = match limits[..] {
    ["min", least] => (number(least), ruler_of(tab, "#{place}").last.value)
    ["max", most] => (ruler_of(tab, "#{place}").first.value, number(most))
    [least, "–", most] => (number(least), number(most))
    else => panic("{place} has odd limits")
  }

  Sight {
    place,
    name: only_text(tab, "#{place} .name"),
    value: value_under(tab, "#{place}", ".needle"),
    low,
    high,
  }
}

pub data Numeral { value: F64, center: Point }

// A dial's scale, going by the numerals at its ends. An upright one has no hub.
pub data Ruler { hub: Point?, first: Numeral, last: Numeral, steps: F64 }

pub fn ruler_of(tab: BrowserTab, dial: Str) -> Ruler {
  has_hub = tab.count(css("{dial} .hub")) > 0
  Ruler {
    hub: if has_hub { point(tab, "{dial} .hub", "cx", "cy") } else { none },
    first: numeral(tab, "{dial} text:first-of-type"),
    last: numeral(tab, "{dial} text:last-of-type"),
    steps: F64(tab.count(css("{dial} .tick")) - 1),
  }
}

fn Ruler.along(self, point: Point) -> F64 {
  if @hub is some(hub) { point.bearing_from(hub) } else { point.y }
}

// How far a point is across the scale. This grows from the hub to the rim, or from left to right.
pub fn Ruler.across(self, point: Point) -> F64 {
  if @hub is some(hub) { point.distance_to(hub) } else { point.x }
}

// The value of the tick that a point is in line with. The numerals' centers are drawn to two
// decimals, so the point is allowed a two-hundredth of a tick, and no more.
pub fn Ruler.value_at(self, point: Point) -> F64 {
  (from, to) = (@along(@first.center), @along(@last.center))
  ticks = (@along(point) - from) / (to - from) * @steps
  if (ticks - ticks.round()).abs() > 0.005 {
    panic("({point.x}, {point.y}) is between ticks, at {ticks}")
  }

  ((@first.value + ticks.round() / @steps * (@last.value - @first.value)) * 100.0).round() / 100.0
}

// Whether a point is in line with a value that may be between ticks, to the same exactness.
pub fn Ruler.is_at(self, point: Point, value: F64) -> Bool {
  (from, to) = (@along(@first.center), @along(@last.center))
  wanted = (value - @first.value) / (@last.value - @first.value)
  ((@along(point) - from) / (to - from) - wanted).abs() * @steps <= 0.005
}

// A needle points out from its hub. A limit mark, and the needle of an upright dial, point in.
pub fn Ruler.tip_of(self, corners: [Point], is_needle: Bool) -> Point {
  outward = if is_needle and @hub is not none { 1.0 } else { -1.0 }
  corners.max_by(corner => @across(corner) * outward) else panic("nothing is drawn")
}

// The value at the tip of a needle or a limit mark.
pub fn value_under(tab: BrowserTab, dial: Str, pointer: Str) -> F64 {
  ruler = ruler_of(tab, dial)
  ruler.value_at(ruler.tip_of(outline(tab, "{dial} {pointer}"), pointer.ends_with("needle")))
}

// A path's corners, where they end up on the dial.
pub fn outline(tab: BrowserTab, selector: Str) -> List<Point> {
  transform = attribute(tab, selector, "transform")
  corners_of(attribute(tab, selector, "d")).map(corner => transformed(corner, transform))
}

// Points along a gauge's painted band, from one end of it to the other. The band is the one dash of
// its path that has any length.
pub fn band_points(tab: BrowserTab, dial: Str) -> List<Point> {
  (path, length) =
    (attribute(tab, "{dial} .band", "d"), number(attribute(tab, "{dial} .band", "pathLength")))
  dashes = numbers(attribute(tab, "{dial} .band", "stroke-dasharray"))
  [lead, gap, dash, rest] = dashes else panic("{dial} has an odd pattern of dashes")
  if lead > 0.0 or gap + dash + rest < length { panic("{dial} has more than one band") }
  List.filled_by(41, step => point_along(path, (gap + dash * F64(step) / 40.0) / length))
}

// The values at which a gauge's painted band begins and ends.
pub fn band_of(tab: BrowserTab, dial: Str) -> (F64, F64) {
  (ruler, points) = (ruler_of(tab, dial), band_points(tab, dial))
  (ruler.value_at(points[0]), ruler.value_at(points[points.size - 1]))
}

pub fn numeral(tab: BrowserTab, selector: Str) -> Numeral {
  Numeral { value: number(only_text(tab, selector)), center: point(tab, selector, "x", "y") }
}

fn point(tab: BrowserTab, selector: Str, x: Str, y: Str) -> Point {
  Point { x: number(attribute(tab, selector, x)), y: number(attribute(tab, selector, y)) }
}

pub fn attribute(tab: BrowserTab, selector: Str, name: Str) -> Text {
  tab.attribute(css(selector), name) else panic("{selector} has no {name}")
}

pub fn only_text(tab: BrowserTab, selector: Str) -> Text {
  [text] = tab.texts(css(selector)) else panic("{selector} doesn't match just one element")
  text
}
