// One straight part of a path.
//
// Nothing here divides or takes a root, so every answer is exact. A product of two lengths fits in
// an Int, and a product of four fits in an i128.
part proofs/stretch

import ./geometry { Length, Point }
import ./rectangle { Rectangle }

// Everything within a radius of the line between two points, which may be the same point.
pub data Stretch { from: Point, to: Point, radius: Length }

// A point of a rectangle and a point of a line, either of which may be between whole millimeters.
// The first is (x / scale, y / scale), and the second is along / scale of the way along the line.
pub spec data Meeting { x: Int, y: Int, along: Int, scale: Int }

// Whether those points are in the rectangle and on the line, and within the radius of each other.
pub spec fn Stretch.meets(self, target: Rectangle, meeting: Meeting) -> Bool {
  Meeting { x, y, along, scale } = meeting
  line_x = @from.x * scale + (@to.x - @from.x) * along
  line_y = @from.y * scale + (@to.y - @from.y) * along
  target.has_scaled(x, y, scale)
    and 0 <= along <= scale
    and (x - line_x).power(2) + (y - line_y).power(2) <= (@radius * scale).power(2)
}

pub spec fn Stretch.overlaps(self, target: Rectangle) -> Bool {
  any meeting: Meeting { @meets(target, meeting) }
}

// Whether they have any point in common, even one that's between whole millimeters.
//
// The line comes nearest to the rectangle at one of its ends or else in between, where it's as near
// as it would be if it had no ends.
pub fn Stretch.touches(self, target: Rectangle) -> Bool {
  claim result == @overlaps(target) by { three_tests_decide(self, target) }

  @is_in_line_with(target)
    and not falls_short(@from, @to, @radius, target)
    and not falls_short(@to, @from, @radius, target)
}

// Whether it would touch the rectangle if it ran on forever in both directions.
fn Stretch.is_in_line_with(self, target: Rectangle) -> Bool {
  (least, greatest) = @offsets_of(target)
  gap = i128(max(max(least, -greatest), 0))
  gap * gap <= i128(@radius * @radius) * @from.squared_distance(@to)
}

// The least and the greatest offset of a rectangle's points. An offset is a distance to one side of
// the line, times the line's length, and it's negative on the other side.
fn Stretch.offsets_of(self, target: Rectangle) -> (Int, Int) {
  // It's a term for y less a term for x, each of which is least at one edge and greatest at the
  // other.
  (dx, dy) = (@to.x - @from.x, @to.y - @from.y)
  (low_y, high_y) = (dx * (target.low.y - @from.y), dx * (target.high.y - @from.y))
  (low_x, high_x) = (dy * (target.low.x - @from.x), dy * (target.high.x - @from.x))
  (min(low_y, high_y) - max(low_x, high_x), max(low_y, high_y) - min(low_x, high_x))
}

// Whether the rectangle is out of reach of one end of a line, and the line gets no nearer to it on
// its way to the other end.
fn falls_short(end: Point, other_end: Point, radius: Length, target: Rectangle) -> Bool {
  nearest = target.nearest_to(end)
  approach =
    (nearest.x - end.x) * (other_end.x - end.x) + (nearest.y - end.y) * (other_end.y - end.y)
  approach <= 0 and end.squared_distance(nearest) > radius * radius
}
