// The helpers' own geometry, by which the other tests read a dial.
import ./helpers/shapes { Point, corners_of, point_along, transformed }

fn is_near(point: Point, x: F64, y: F64) -> Bool { point.distance_to(Point { x, y }) < 1e-9 }

test "a path's corners follow its relative steps" {
  expect corners_of("M10 20 l-1 2.5 h4 v-3 z").map(point => (point.x, point.y))
    == [(10.0, 20.0), (9.0, 22.5), (13.0, 22.5), (13.0, 19.5)]
}

test "a rotation is clockwise, about the center that it names" {
  top = Point { x: 100.0, y: 20.0 }
  expect is_near(transformed(top, "rotate(90 100 50)"), 130.0, 50.0)
  expect is_near(transformed(top, "translate(0 -5)"), 100.0, 15.0)
}

test "an arc's flags choose its circle and its direction" {
  // The circles through both ends have their centers at (3, 4) and (3, -4).
  (flags, middle_y) = each(("0 1", -1.0), ("1 1", -9.0), ("0 0", 1.0), ("1 0", 9.0))
  path = "M0 0 A5 5 0 {flags} 6 0"
  expect is_near(point_along(path, 0.5), 3.0, middle_y)
    and is_near(point_along(path, 1.0), 6.0, 0.0)
}
