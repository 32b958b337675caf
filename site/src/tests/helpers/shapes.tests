// Works out where an SVG shape lands, from its attributes and by SVG's own rules. Anything that it
// doesn't understand is a panic, so that new artwork can't be misread in silence.
pub data Point { x: F64, y: F64 }

pub fn Point.distance_to(self, other: Point) -> F64 { (other.x - @x).hypot(other.y - @y) }

// The degrees clockwise from straight up.
pub fn Point.bearing_from(self, center: Point) -> F64 {
  (@x - center.x).atan2(center.y - @y).to_degrees()
}

fn Point.plus(self, x: F64, y: F64) -> Point { Point { x: @x + x, y: @y + y } }

fn Point.turned_about(self, center: Point, degrees: F64) -> Point {
  (x, y, angle) = (@x - center.x, @y - center.y, degrees.to_radians())
  center.plus(x * angle.cos() - y * angle.sin(), x * angle.sin() + y * angle.cos())
}

pub fn mean_of(points: [Point]) -> Point {
  var total = Point { x: 0.0, y: 0.0 }
  for point in points { total = total.plus(point.x, point.y) }
  Point { x: total.x / F64(points.size), y: total.y / F64(points.size) }
}

pub fn number(text: Str) -> F64 { text.to_float() else panic("{text} isn't a number") }

pub fn numbers(text: Str) -> List<F64> { text.words().list().map(word => number(word)) }

data Command { letter: u8, arguments: List<F64> = [] }

fn commands_of(path: Str) -> List<Command> {
  var commands = List<Command>()
  for word in path.words() {
    is_command = word[0] is 'a'..='z' | 'A'..='Z'
    if is_command { commands.push(Command { letter: word[0] }) }
    commands[commands.size - 1].arguments += numbers(if is_command { word[1..] } else { word })
  }

  commands
}

// The corners of a path that's made of straight lines.
pub fn corners_of(path: Str) -> List<Point> {
  var corners = List<Point>()
  for command in commands_of(path) {
    match (command.letter, command.arguments[..], corners.last()) {
      ('M', [x, y], none) => corners.push(Point { x, y })
      ('l', [x, y], some(pen)) => corners.push(pen.plus(x, y))
      ('h', [x], some(pen)) => corners.push(pen.plus(x, 0.0))
      ('v', [y], some(pen)) => corners.push(pen.plus(0.0, y))
      ('z', [], _) => continue
      else => panic("can't follow {path}")
    }
  }

  corners
}

// The point that's this share of the way along a path of one line or one circular arc.
pub fn point_along(path: Str, share: F64) -> Point {
  [start, stroke] = commands_of(path) else panic("{path} isn't a single stroke")
  match (start.letter, start.arguments[..], stroke.letter, stroke.arguments[..]) {
    ('M', [x, y], 'v', [down]) => Point { x, y: y + down * share }
    ('M', [x, y], 'A', [radius, other_radius, _, long, clockwise, to_x, to_y])
        if radius == other_radius => {
      (from, to) = (Point { x, y }, Point { x: to_x, y: to_y })
      along_arc(from, to, radius, long == 1.0, clockwise == 1.0, share)
    }
    else => panic("can't follow {path}")
  }
}

// Two circles of this radius pass through both ends, and the two flags choose one of their four
// arcs.
fn along_arc(
  from: Point,
  to: Point,
  radius: F64,
  is_long: Bool,
  is_clockwise: Bool,
  share: F64,
) -> Point {
  chord = from.distance_to(to)
  short_way = 2.0 * (chord / 2.0 / radius).asin().to_degrees()
  sweep =
    (if is_long { 360.0 - short_way } else { short_way }) * (if is_clockwise { 1.0 } else { -1.0 })
  toward_end = from.plus((to.x - from.x) * radius / chord, (to.y - from.y) * radius / chord)
  center = toward_end.turned_about(from, 90.0 * sweep / sweep.abs() - sweep / 2.0)
  from.turned_about(center, sweep * share)
}

pub fn transformed(point: Point, transform: Str) -> Point {
  (name, rest) = transform.cut('(')
  arguments = numbers(rest?.strip_suffix(")") else "")
  match (name, arguments[..]) {
    ("translate", [x, y]) => point.plus(x, y)
    ("rotate", [degrees, x, y]) => point.turned_about(Point { x, y }, degrees)
    else => panic("can't apply {transform}")
  }
}
