// The artwork of the three kinds of dial, in a square of 200 units.
import ../rules/geometry { Offset, travel }
import ../rules/instrument { Face }

// Each path is drawn at the top of a round dial, or at the foot of an upright one, and `carry`
// moves it along the scale.
pub data Artwork { tick: Str, long_tick: Str, limit_mark: Str, needle: Str }

pub fn artwork(face: Face) -> Artwork {
  match face {
    :round => Artwork {
      tick: "M100 12 v11",
      long_tick: "M100 12 v17",
      limit_mark: "M100 17 l-7 -14 h14 z",
      needle: "M100 16 l1 8 l3.5 94 h-9 l3.5 -94 z",
    }
    :fan => Artwork {
      tick: "M100 52 v11",
      long_tick: "M100 52 v17",
      limit_mark: "M100 55 l-7 -14 h14 z",
      needle: "M100 55 l1 8 l3 97 h-8 l3 -97 z",
    }
    :upright => Artwork {
      tick: "M105 178 h-12",
      long_tick: "M105 178 h-21",
      limit_mark: "M105 178 l13 -6.5 v13 z",
      needle: "M95 178 l8 -1 l39 -4.5 v11 l-39 -4.5 z",
    }
  }
}

pub fn pivot_y(face: Face) -> F64 {
  if face == :fan { 160.0 } else { 100.0 }
}

// The SVG transform that takes a path to an offset along the scale.
pub fn carry(face: Face, offset: Offset) -> Text {
  if face == :upright { return "translate(0 {-offset.along(face) / 100.0})" }
  "rotate({degrees(face, offset)} 100 {pivot_y(face)})"
}

// Numerals stay level, so they're given a center in place of a transform.
pub fn numeral_center(face: Face, offset: Offset) -> (F64, F64) {
  if face == :upright { return (67.0, 178.0 - offset.along(face) / 100.0) }
  point_on_arc(face, offset, if face == :fan { 78.0 } else { 55.0 })
}

// How wide a numeral is drawn, as a share of its font's size. It's held to this in any font, since
// a phone may have no narrow one.
pub fn numeral_width(numeral: Str) -> F64 {
  0.456 * F64(numeral.size) - if numeral.has('.') { 0.228 } else { 0.0 }
}

// The font size at which these evenly spaced numerals clear the ticks, the casing and each other.
pub fn numeral_size(face: Face, numerals: [Text]) -> F64 {
  widest = numerals.map(it => numeral_width(it)).max_by(it => it) else panic("a scale has numerals")
  size = if face == :fan { min(16.0, 24.0 / widest) } else { min(18.0, 29.0 / widest) }
  if face == :upright { return size }

  // On an arc, a numeral's neighbor may be in any direction, so its diagonal has to fit the gap.
  whole = numerals.size - 1
  (from, to) = (
    numeral_center(face, Offset { part: 0, whole }),
    numeral_center(face, Offset { part: 1, whole }),
  )
  fitted = (to.0 - from.0).hypot(to.1 - from.1) / widest.hypot(1.2)

  // Small print is rounded up to whole pixels, so it gets some room to spare.
  if fitted >= size { size } else { 0.88 * fitted }
}

// The line that runs through the ticks, from the low end of the scale to the high one.
pub fn track(face: Face) -> Text {
  if face == :upright { return "M99 178 v{-F64(travel(face)) / 100.0}" }
  (radius, long_way) = if face == :fan { (102.0, 0) } else { (82.0, 1) }
  from = point_on_arc(face, Offset { part: 0, whole: 1 }, radius)
  to = point_on_arc(face, Offset { part: 1, whole: 1 }, radius)
  "M{from.0} {from.1} A{radius} {radius} 0 {long_way} 1 {to.0} {to.1}"
}

fn point_on_arc(face: Face, offset: Offset, radius: F64) -> (F64, F64) {
  radians = degrees(face, offset).to_radians()
  (100.0 + radius * radians.sin(), pivot_y(face) - radius * radians.cos())
}

// The angle clockwise from straight up, which is the middle of the scale.
fn degrees(face: Face, offset: Offset) -> F64 {
  (offset.along(face) - F64(travel(face)) / 2.0) / 100.0
}
