// An upright rectangle, which includes its edges. It may be as small as a single point.
import ./geometry { Point }

pub data Rectangle { low: Point, high: Point } where low.x <= high.x and low.y <= high.y

pub fn Rectangle.between(corner: Point, opposite: Point) -> Rectangle {
  Rectangle {
    low: Point { x: min(corner.x, opposite.x), y: min(corner.y, opposite.y) },
    high: Point { x: max(corner.x, opposite.x), y: max(corner.y, opposite.y) },
  }
}

pub fn Rectangle.at(point: Point) -> Rectangle { Rectangle { low: point, high: point } }

// The smallest rectangle that has all of these points.
pub fn Rectangle.around(points: [Point]) -> Rectangle {
  require not points.is_empty()
  claim every point in points { result.has(point) }
  claim points.any(point => point.x == result.low.x), points.any(point => point.x == result.high.x)
  claim points.any(point => point.y == result.low.y), points.any(point => point.y == result.high.y)

  var bounds = Rectangle.at(points[0])
  for point in points { bounds = bounds.union(Rectangle.at(point)) }
  bounds
}

// Whether a point comes before a cut across the middle of the longer side.
pub fn Rectangle.is_in_first_half(self, point: Point) -> Bool {
  if @high.x - @low.x >= @high.y - @low.y {
    2 * point.x < @low.x + @high.x
  } else {
    2 * point.y < @low.y + @high.y
  }
}

// The number of whole points in it.
pub fn Rectangle.point_count(self) -> Int { (@high.x - @low.x + 1) * (@high.y - @low.y + 1) }

// The smallest rectangle that has both.
pub fn Rectangle.union(self, other: Rectangle) -> Rectangle {
  Rectangle {
    low: Point { x: min(@low.x, other.low.x), y: min(@low.y, other.low.y) },
    high: Point { x: max(@high.x, other.high.x), y: max(@high.y, other.high.y) },
  }
}

// The rectangle's nearest point to another, which is that point itself if it's inside.
pub fn Rectangle.nearest_to(self, point: Point) -> Point {
  Point { x: point.x.clamp(@low.x, @high.x), y: point.y.clamp(@low.y, @high.y) }
}

pub fn Rectangle.touches(self, other: Rectangle) -> Bool {
  @low.x <= other.high.x
    and other.low.x <= @high.x
    and @low.y <= other.high.y
    and other.low.y <= @high.y
}

pub fn Rectangle.has(self, point: Point) -> Bool {
  @low.x <= point.x <= @high.x and @low.y <= point.y <= @high.y
}

// Whether it has the point (x / scale, y / scale).
pub spec fn Rectangle.has_scaled(self, x: Int, y: Int, scale: Int) -> Bool {
  scale > 0 and @low.x * scale <= x <= @high.x * scale and @low.y * scale <= y <= @high.y * scale
}
