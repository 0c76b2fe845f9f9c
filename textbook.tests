// Plain geometry for tests to compare with. It shares no arithmetic with the package.
import ./geometry { Point }

// Whether a point is within a radius of the line between two others.
pub fn line_reaches_point(from: Point, to: Point, radius: Int, point: Point) -> Bool {
  (dx, dy, x, y) = (to.x - from.x, to.y - from.y, point.x - from.x, point.y - from.y)
  if min(x * x + y * y, (x - dx).pow(2) + (y - dy).pow(2)) <= radius * radius { return true }
  (along, squared_length) = (i128(x * dx + y * dy), i128(dx * dx + dy * dy))

  // This is Pythagoras, with each side multiplied by the line's length.
  0 < along < squared_length
    and squared_length * (x * x + y * y) - along * along <= squared_length * (radius * radius)
}

// Two shapes with straight edges meet if one starts inside the other or their edges cross.
// Otherwise they're nearest at a corner of one of them.
pub fn line_reaches_rectangle(
  from: Point,
  to: Point,
  radius: Int,
  low: Point,
  high: Point,
) -> Bool {
  if low.x <= from.x <= high.x and low.y <= from.y <= high.y { return true }
  corners = [low, Point { x: high.x, y: low.y }, high, Point { x: low.x, y: high.y }]
  for at, corner in corners {
    next = corners[(at + 1) % 4]
    if line_reaches_point(from, to, radius, corner) { return true }
    if [from, to].any(end => line_reaches_point(corner, next, radius, end)) { return true }
    if separates(from, to, corner, next) and separates(corner, next, from, to) { return true }
  }

  false
}

// Whether a and b are on opposite sides of the line through two points.
fn separates(from: Point, to: Point, a: Point, b: Point) -> Bool {
  side(from, to, a) * side(from, to, b) < 0
}

fn side(from: Point, to: Point, point: Point) -> Int {
  ((to.x - from.x) * (point.y - from.y) - (to.y - from.y) * (point.x - from.x)).sign()
}
