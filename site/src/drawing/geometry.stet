// Flat geometry. On the sheet, y grows downward.

pub data Point { x: F64, y: F64 }
pub Point is vector

pub fn Point.new(x: F64, y: F64) -> Point { Point { x, y } }

pub fn Point.cross(self, other: Point) -> F64 { @x * other.y - @y * other.x }
pub fn Point.dot(self, other: Point) -> F64 { @x * other.x + @y * other.y }
pub fn Point.length(self) -> F64 { @dot(self).sqrt() }

pub fn Point.is_between(self, corner: Point, opposite: Point) -> Bool {
  min(corner.x, opposite.x) <= @x <= max(corner.x, opposite.x)
    and min(corner.y, opposite.y) <= @y <= max(corner.y, opposite.y)
}

pub data Rectangle { center: Point, half_size: Point }

pub fn Rectangle.top_left(self) -> Point { @center - @half_size }
pub fn Rectangle.bottom_right(self) -> Point { @center + @half_size }

pub fn Rectangle.grown(self, gap: F64) -> Rectangle {
  Rectangle { ..self, half_size: @half_size + Point(gap, gap) }
}

pub fn Rectangle.has(self, point: Point) -> Bool {
  (point.x - @center.x).abs() <= @half_size.x and (point.y - @center.y).abs() <= @half_size.y
}

pub fn Rectangle.overlaps(self, other: Rectangle) -> Bool {
  Rectangle { ..self, half_size: @half_size + other.half_size }.has(other.center)
}

// A line misses if the box around it does, or if all four corners are on one side of it.
pub fn Rectangle.is_crossed_by(self, from: Point, to: Point) -> Bool {
  run = to - from
  extent = Point(run.x.abs(), run.y.abs())
  @overlaps(Rectangle { center: (from + to) / 2.0, half_size: extent / 2.0 })
    and run.cross(@center - from).abs() <= extent.x * @half_size.y + extent.y * @half_size.x
}

pub fn polar(radius: F64, degrees: F64) -> Point {
  Point(degrees.to_radians().cos(), degrees.to_radians().sin()) * radius
}

pub fn circle(radius: F64, corners: Int = 40) -> List<Point> {
  List.filled_by(corners, i => polar(radius, 360.0 * F64(i) / F64(corners)))
}

pub fn polygon(corners: [(F64, F64)]) -> List<Point> { corners.map(((x, y)) => Point(x, y)) }

pub fn shifted(points: [Point], x: F64, y: F64) -> List<Point> {
  points.map(point => point + Point(x, y))
}

// A rectangle around the origin, with round corners.
pub fn rounded(width: F64, height: F64, radius: F64) -> List<Point> {
  (x, y) = (width / 2.0 - radius, height / 2.0 - radius)
  padded(polygon([(x, y), (-x, y), (-x, -y), (x, -y)]), radius)
}

// The outline of a rubber band that's held this far away from all the points.
pub fn padded(points: [Point], gap: F64) -> List<Point> {
  disc = circle(gap, corners: 16)
  hull(hull(points).flat_map(point => shifted(disc, point.x, point.y)))
}

// A polygon's corners, with points added on its sides so that none is over `step` from the next.
pub fn along(corners: [Point], step: F64) -> List<Point> {
  var points = List<Point>()
  for i, corner in corners {
    side = corners[(i + 1) % corners.size] - corner
    count = (side.length() / step).ceil().to_int() else panic("a side has a length")
    for at in 0..count { points.push(corner + side * (F64(at) / F64(count))) }
  }

  points
}

// The convex hull, by Andrew's monotone chain.
pub fn hull(points: [Point]) -> List<Point> {
  sorted = points.sorted_by(point => (point.x, point.y))
  half_hull(sorted) + half_hull(sorted.reversed())
}

fn half_hull(sorted: [Point]) -> List<Point> {
  var chain = List<Point>()
  for point in sorted {
    while chain.last_items(2) is [a, b] and (b - a).cross(point - a) <= 0.0 { chain.pop() }
    chain.push(point)
  }

  chain.pop()
  chain
}

// The sign says which way round the corners go.
pub fn signed_area(corners: [Point]) -> F64 {
  var doubled = 0.0
  for i, corner in corners { doubled += corner.cross(corners[(i + 1) % corners.size]) }
  doubled / 2.0
}

// Writes points for an SVG polygon or polyline.
pub fn svg_points(points: [Point]) -> Text {
  points.map(point => "{point.x.to_fixed(1)},{point.y.to_fixed(1)}").join(" ")
}

// The box around some points.
pub fn bounds(points: [Point]) -> Rectangle {
  (xs, ys) = (points.map(point => point.x).sorted(), points.map(point => point.y).sorted())
  (low, high) = (Point(xs[0], ys[0]), Point(xs[xs.size - 1], ys[ys.size - 1]))
  Rectangle { center: (low + high) / 2.0, half_size: (high - low) / 2.0 }
}

pub fn center(points: [Point]) -> Point { bounds(points).center }

// Whether a point is in a shape that `hull` gave, or less than `gap` from it. Two corners are a
// line.
pub fn is_near(point: Point, corners: [Point], gap: F64) -> Bool {
  var is_inside = corners.size > 2
  for i, corner in corners {
    (side, offset) = (corners[(i + 1) % corners.size] - corner, point - corner)
    nearest = side * (offset.dot(side) / side.dot(side)).clamp(0.0, 1.0)
    if (offset - nearest).length() < gap { return true }
    if side.cross(offset) < 0.0 { is_inside = false }
  }

  is_inside
}
