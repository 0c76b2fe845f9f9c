// An upright rectangle, which includes its edges. It may be as small as a single point.
import ./geometry { Point }

pub data Rectangle { low: Point, high: Point } where low.x <= high.x and low.y <= high.y

pub fn Rectangle.at(point: Point) -> Rectangle { Rectangle { low: point, high: point } }

// The rectangle's nearest point to another, which is that point itself if it's inside.
pub fn Rectangle.nearest_to(self, point: Point) -> Point {
  Point { x: point.x.clamp(@low.x, @high.x), y: point.y.clamp(@low.y, @high.y) }
}
