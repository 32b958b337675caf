// The twelve places on a panel, in three rows of four.

pub table Zone | label: Str {
  corner       | "Corners"
  edge         | "Edges"
  middle       | "Middle"
}

pub table Place | label: Str                      | zone: Zone {
  a1            | "top left corner"               | :corner
  a2            | "top row, second from left"     | :edge
  a3            | "top row, second from right"    | :edge
  a4            | "top right corner"              | :corner
  b1            | "middle row, far left"          | :edge
  b2            | "middle row, second from left"  | :middle
  b3            | "middle row, second from right" | :middle
  b4            | "middle row, far right"         | :edge
  c1            | "bottom left corner"            | :corner
  c2            | "bottom row, second from left"  | :edge
  c3            | "bottom row, second from right" | :edge
  c4            | "bottom right corner"           | :corner
}

// A corner is on two sides of the panel, an edge on one, and the middle on none.
claim every place: Place {
  (row, column) = (Int(place) / 4, Int(place) % 4)
  sides = Int(row == 0 or row == 2) + Int(column == 0 or column == 3)
  (place.zone == :corner) == (sides == 2) and (place.zone == :middle) == (sides == 0)
}
