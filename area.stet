// The regions that a user can clear or change, and which points they have.
part proofs/area

import ./geometry { Length, Point }
import ./piece { Piece, add_touched, any_overlaps }
import ./rectangle { Rectangle }
import ./stretch { Meeting, Stretch, start_is_in_stretch }

// A region that includes its edge. A rectangle is given by any two opposite corners. A path holds
// everything within its radius of the straight lines between successive points.
pub type Area =
  | circle(center: Point, radius: Length)
  | rectangle(corner: Point, opposite: Point)
  | path(points: List<Point>, radius: Length)

pub fn Area.has(self, point: Point) -> Bool {
  claim if self is :circle(center, radius) {
    result == ((point.x - center.x).power(2) + (point.y - center.y).power(2) <= radius.power(2))
  }

  claim if self is :rectangle(a, b) {
    result == (is_between(point.x, a.x, b.x) and is_between(point.y, a.y, b.y))
  }

  claim if self is :path(_, _) { result == @overlaps(Rectangle { low: point, high: point }) } by {
    first_stretch_adds_nothing(self, Rectangle { low: point, high: point })
  }

  match self {
    :circle(center, radius) => center.squared_distance(point) <= radius * radius
    :rectangle(a, b) => {
      min(a.x, b.x) <= point.x <= max(a.x, b.x) and min(a.y, b.y) <= point.y <= max(a.y, b.y)
    }
    :path(points, radius) => {
      for at in 0..points.size {
        if stretch_to(at, points, radius).touches(Rectangle.at(point)) { return true }
      }

      false
    }
  }
}

// Whether an area and a rectangle have any point in common.
internal spec fn Area.overlaps(self, target: Rectangle) -> Bool {
  match self {
    :circle(center, radius) => Stretch { from: center, to: center, radius }.overlaps(target)
    :rectangle(a, b) => spans_overlap(a.x, b.x, target.low.x, target.high.x)
      and spans_overlap(a.y, b.y, target.low.y, target.high.y)
    :path(points, radius) => if points.size == 1 {
      Stretch { from: points[0], to: points[0], radius }.overlaps(target)
    } else {
      any at in 1..points.size {
        Stretch { from: points[at - 1], to: points[at], radius }.overlaps(target)
      }
    }
  }
}

spec fn spans_overlap(a: Int, b: Int, low: Int, high: Int) -> Bool {
  low <= a <= high or is_between(low, a, b) or is_between(high, a, b)
}

// Returns pieces that together make up the area. They may overlap.
internal fn Area.pieces(self) -> List<Piece> {
  claim every target: Rectangle { any_overlaps(result, target) == @overlaps(target) } by {
    first_stretch_adds_nothing(self, target)
  }

  match self {
    :circle(center, radius) => [:stretch(Stretch { from: center, to: center, radius })]
    :rectangle(a, b) => [:rectangle(Rectangle.between(a, b))]
    :path(points, radius) =>
      List.filled_by(points.size, at => Piece.stretch(stretch_to(at, points, radius)))
  }
}

// Up to this many points, it's quickest to compare each plant with each stretch of a path.
const short_path = 64

internal fn Area.is_long_path(self) -> Bool {
  self is :path(points, _) and points.size > short_path
}

// Returns those of these points that the area has. For a long path, that's much quicker than asking
// about each of them.
internal fn Area.select(self, points: [Point]) -> Set<Point> {
  claim every point: Point { result.has(point) == (points.has(point) and @has(point)) } by {
    overlapped_point_is_had(self, point)
  }

  var found = Set<Point>()
  add_touched(edit found, points, @pieces())
  found
}

// The stretch that ends at one of a path's points. The first has no length, so that a path of one
// point is a circle.
fn stretch_to(at: Size, points: [Point], radius: Length) -> Stretch {
  require at < points.size

  Stretch { from: points[max(at - 1, 0)], to: points[at], radius }
}

spec fn is_between(value: Int, a: Int, b: Int) -> Bool { a <= value <= b or b <= value <= a }
