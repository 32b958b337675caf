// Reads a panel from its drawing alone, as an operator would. Nothing here uses the page's rules or
// its geometry, so a slip in those can't hide itself.
import test_tabs { BrowserTab, css }

pub const places: List<Text> = [
  "a1", "a2", "a3", "a4", "b1", "b2", "b3", "b4", "c1", "c2", "c3", "c4",
]

pub data Sight { place: Text, name: Text, value: F64, low: F64, high: F64 }

pub fn Sight.is_out(self) -> Bool { @value < @low or @value > @high }

pub fn see_panel(tab: BrowserTab) -> List<Sight> { places.map(place => see(tab, place)) }

pub fn see(tab: BrowserTab, place: Str) -> Sight {
  limits = only_text(tab, "#{place} .limits b").split_text(" – ").list()
  Sight {
    place,
    name: only_text(tab, "#{place} .name"),
    value: value_under(tab, "#{place}", ".needle"),
    low: number(limits[0]),
    high: number(limits[1]),
  }
}

// The value of the tick that a pointer is on. The numerals' centers are drawn to two decimals, so
// the pointer is allowed a two-hundredth of a tick, and no more.
pub fn value_under(tab: BrowserTab, dial: Str, pointer: Str) -> F64 {
  (first, last) = (numeral(tab, dial, "first"), numeral(tab, dial, "last"))
  steps = F64(tab.count(css("{dial} .tick")) - 1)
  ticks = share_of_scale(tab, "{dial} {pointer}", first, last) * steps
  if (ticks - ticks.round()).abs() > 0.005 {
    panic("{dial} {pointer} is between ticks, at {ticks}")
  }

  ((first.value + ticks.round() / steps * (last.value - first.value)) * 100.0).round() / 100.0
}

// The values at which a gauge's painted band begins and ends.
pub fn band_of(tab: BrowserTab, dial: Str) -> (F64, F64) {
  (first, last) = (numeral(tab, dial, "first"), numeral(tab, dial, "last"))
  dashes =
    attribute(tab, "{dial} .band", "stroke-dasharray").split(' ').list().map(word => number(word))
  per_unit = (last.value - first.value) / number(attribute(tab, "{dial} .band", "pathLength"))
  (first.value + dashes[1] * per_unit, first.value + (dashes[1] + dashes[2]) * per_unit)
}

// How far a pointer is from the first numeral to the last.
fn share_of_scale(tab: BrowserTab, pointer: Str, first: Numeral, last: Numeral) -> F64 {
  (motion, rest) = attribute(tab, pointer, "transform").cut('(')
  arguments = (rest else "").replace(")", "").split(' ').list().map(word => number(word))
  if motion == "rotate" {
    (from, to) = (bearing(first, arguments), bearing(last, arguments))
    (arguments[0] - from) / (to - from)
  } else {
    tip_y = number(attribute(tab, pointer, "d").split(' ').list()[1]) + arguments[1]
    (tip_y - first.y) / (last.y - first.y)
  }
}

data Numeral { value: F64, x: F64, y: F64 }

fn numeral(tab: BrowserTab, dial: Str, which: Str) -> Numeral {
  selector = "{dial} text:{which}-of-type"
  Numeral {
    value: number(only_text(tab, selector)),
    x: number(attribute(tab, selector, "x")),
    y: number(attribute(tab, selector, "y")),
  }
}

// The degrees clockwise from straight up, around the center of a rotation.
fn bearing(numeral: Numeral, rotation: [F64]) -> F64 {
  (numeral.x - rotation[1]).atan2(rotation[2] - numeral.y).to_degrees()
}

fn attribute(tab: BrowserTab, selector: Str, name: Str) -> Text {
  tab.attribute(css(selector), name) else panic("{selector} has no {name}")
}

pub fn only_text(tab: BrowserTab, selector: Str) -> Text {
  [text] = tab.texts(css(selector)) else panic("{selector} doesn't match just one element")
  text
}

pub fn number(text: Str) -> F64 { text.to_float() else panic("{text} isn't a number") }
