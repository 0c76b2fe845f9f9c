// Lengths and places. They're whole millimeters, so that "equally tall" and "just touching" are
// exact.
part proofs/geometry

import ./rectangle { Rectangle }
import ./stretch { Meeting, Stretch, overlap_grows, start_is_in_stretch }

// 500 kilometers. The square of the distance between any two points then fits in an Int.
pub const max_length = 500_000_000

pub type Length = Int where 0 <= it <= max_length

// A point can be off the map, as the center of a clearing or a seed that blew over the edge may be.
pub type Coordinate = Int where -max_length <= it <= 2 * max_length

pub data Point { x: Coordinate, y: Coordinate }

pub fn Point.squared_distance(self, other: Point) -> Int {
  claim result == (@x - other.x).power(2) + (@y - other.y).power(2)

  (@x - other.x) * (@x - other.x) + (@y - other.y) * (@y - other.y)
}

// A region that includes its edge. A rectangle is given by any two opposite corners. A path holds
// everything within its radius of the straight lines between successive points.
pub type Area =
  | circle(center: Point, radius: Length)
  | rectangle(corner: Point, opposite: Point)
  | path(points: List<Point>, radius: Length)

pub fn Area.has(self, point: Point) -> Bool {
  claim if self is :circle(center, radius) {
    result == ((point.x - center.x).power(2) + (point.y - center.y).power(2) <= radius.power(2))
  }

  claim if self is :rectangle(a, b) {
    result == (is_between(point.x, a.x, b.x) and is_between(point.y, a.y, b.y))
  }

  claim if self is :path(_, _) { result == @overlaps(Rectangle { low: point, high: point }) } by {
    first_stretch_adds_nothing(self, Rectangle { low: point, high: point })
  }

  match self {
    :circle(center, radius) => center.squared_distance(point) <= radius * radius
    :rectangle(a, b) => {
      min(a.x, b.x) <= point.x <= max(a.x, b.x) and min(a.y, b.y) <= point.y <= max(a.y, b.y)
    }
    :path(points, radius) => {
      for at in 0..points.size {
        if stretch_to(at, points, radius).touches(Rectangle.at(point)) { return true }
      }

      false
    }
  }
}

// Whether an area and a rectangle have any point in common.
internal spec fn Area.overlaps(self, target: Rectangle) -> Bool {
  match self {
    :circle(center, radius) => Stretch { from: center, to: center, radius }.overlaps(target)
    :rectangle(a, b) => spans_overlap(a.x, b.x, target.low.x, target.high.x)
      and spans_overlap(a.y, b.y, target.low.y, target.high.y)
    :path(points, radius) => if points.size == 1 {
      Stretch { from: points[0], to: points[0], radius }.overlaps(target)
    } else {
      any at in 1..points.size {
        Stretch { from: points[at - 1], to: points[at], radius }.overlaps(target)
      }
    }
  }
}

spec fn spans_overlap(a: Int, b: Int, low: Int, high: Int) -> Bool {
  low <= a <= high or is_between(low, a, b) or is_between(high, a, b)
}

// A part of an area that's simple enough to compare with a rectangle in one step.
pub type Piece = rectangle(Rectangle) | stretch(Stretch)

pub spec fn Piece.overlaps(self, target: Rectangle) -> Bool {
  match self {
    :rectangle(rectangle) => rectangle.touches(target)
    :stretch(stretch) => stretch.overlaps(target)
  }
}

pub spec fn any_overlaps(pieces: [Piece], target: Rectangle) -> Bool {
  any piece in pieces { piece.overlaps(target) }
}

pub fn Piece.touches(self, target: Rectangle) -> Bool {
  claim result == @overlaps(target)

  match self {
    :rectangle(rectangle) => rectangle.touches(target)
    :stretch(stretch) => stretch.touches(target)
  }
}

// Returns pieces that together make up the area. They may overlap.
internal fn Area.pieces(self) -> List<Piece> {
  claim every target: Rectangle { any_overlaps(result, target) == @overlaps(target) } by {
    first_stretch_adds_nothing(self, target)
  }

  match self {
    :circle(center, radius) => [:stretch(Stretch { from: center, to: center, radius })]
    :rectangle(a, b) => [:rectangle(Rectangle.between(a, b))]
    :path(points, radius) =>
      List.filled_by(points.size, at => Piece.stretch(stretch_to(at, points, radius)))
  }
}

// Returns those of these points that the area has. For a long path, that's much quicker than asking
// about each of them.
internal fn Area.select(self, points: [Point]) -> Set<Point> {
  claim every point: Point { result.has(point) == (points.has(point) and @has(point)) } by {
    overlapped_point_is_had(self, point)
  }

  var found = Set<Point>()
  add_touched(edit found, points, @pieces())
  found
}

// Trying this many points one by one is about as fast as dividing them further.
const few_points = 8

// Halves the points until they're few, and passes down only the pieces that come near them.
fn add_touched(edit found: Set<Point>, points: [Point], pieces: [Piece]) {
  decreases points.size
  claim terminates
  claim every point: Point {
    found.has(point)
      == ((old found).has(point)
        or (points.has(point) and any_overlaps(pieces, Rectangle.at(point))))
  }

  if points.size <= few_points {
    for point in points {
      if pieces.any(piece => piece.touches(Rectangle.at(point))) { found.add(point) }
    }

    return
  }

  bounds = Rectangle.around(points)
  near = pieces.filter(piece => piece.touches(bounds))
  prove every point in points {
    any_overlaps(near, Rectangle.at(point)) == any_overlaps(pieces, Rectangle.at(point))
  } by {
    near_pieces_suffice(pieces, near, Rectangle.at(point), bounds)
  }

  if near.is_empty() { return }

  // Inside a wide path, thousands of pieces stay near however few the points are, but one of them
  // soon has all of the points. This also settles a heap on one spot, which can't be halved.
  likely = near[near.size / 2]
  if points.all(point => likely.touches(Rectangle.at(point))) {
    found.extend(points)
  } else {
    // allow(deep-input): each level halves the bounds
    add_touched(edit found, points.filter(point => bounds.is_in_first_half(point)), near)
    add_touched(edit found, points.filter(point => not bounds.is_in_first_half(point)), near)
  }
}

// The stretch that ends at one of a path's points. The first has no length, so that a path of one
// point is a circle.
fn stretch_to(at: Size, points: [Point], radius: Length) -> Stretch {
  require at < points.size

  Stretch { from: points[max(at - 1, 0)], to: points[at], radius }
}

spec fn is_between(value: Int, a: Int, b: Int) -> Bool { a <= value <= b or b <= value <= a }
