// One straight part of a path.
//
// Nothing here divides or takes a root, so every answer is exact. A product of two lengths fits in
// an Int, and a product of four fits in an i128.
import ./geometry { Length, Point }
import ./rectangle { Rectangle }

// Everything within a radius of the line between two points, which may be the same point.
pub data Stretch { from: Point, to: Point, radius: Length }

// Whether they have any point in common, even one that's between whole millimeters.
//
// The line comes nearest to the rectangle at one of its ends or else in between, where it's as near
// as it would be if it had no ends.
pub fn Stretch.touches(self, target: Rectangle) -> Bool {
  @is_in_line_with(target)
    and not falls_short(@from, @to, @radius, target)
    and not falls_short(@to, @from, @radius, target)
}

// Whether it would touch the rectangle if it ran on forever in both directions.
fn Stretch.is_in_line_with(self, target: Rectangle) -> Bool {
  (dx, dy) = (@to.x - @from.x, @to.y - @from.y)

  // A point's distance to one side of the line, times the line's length, is a term for its y less a
  // term for its x. Over a rectangle, each term is least at one edge and greatest at the other.
  (low_y, high_y) = (dx * (target.low.y - @from.y), dx * (target.high.y - @from.y))
  (low_x, high_x) = (dy * (target.low.x - @from.x), dy * (target.high.x - @from.x))
  least = min(low_y, high_y) - max(low_x, high_x)
  greatest = max(low_y, high_y) - min(low_x, high_x)

  gap = i128(max(max(least, -greatest), 0))
  gap * gap <= i128(@radius * @radius) * (dx * dx + dy * dy)
}

// Whether the rectangle is out of reach of one end of a line, and the line gets no nearer to it on
// its way to the other end.
fn falls_short(end: Point, other_end: Point, radius: Length, target: Rectangle) -> Bool {
  nearest = target.nearest_to(end)
  approach =
    (nearest.x - end.x) * (other_end.x - end.x) + (nearest.y - end.y) * (other_end.y - end.y)
  approach <= 0 and end.squared_distance(nearest) > radius * radius
}
