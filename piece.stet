// The simple parts that an area is made of, and a search for the points that they touch.
part proofs/piece

import ./geometry { Point }
import ./rectangle { Rectangle }
import ./stretch { Stretch }

// A part of an area that's simple enough to compare with a rectangle in one step.
pub type Piece = rectangle(Rectangle) | stretch(Stretch)

pub spec fn Piece.overlaps(self, target: Rectangle) -> Bool {
  match self {
    :rectangle(rectangle) => rectangle.touches(target)
    :stretch(stretch) => stretch.overlaps(target)
  }
}

pub spec fn any_overlaps(pieces: [Piece], target: Rectangle) -> Bool {
  any piece in pieces { piece.overlaps(target) }
}

pub fn Piece.touches(self, target: Rectangle) -> Bool {
  claim result == @overlaps(target)

  match self {
    :rectangle(rectangle) => rectangle.touches(target)
    :stretch(stretch) => stretch.touches(target)
  }
}

// Trying this many points one by one is about as fast as dividing them further.
const few_points = 8

// Adds the points that any piece touches. It halves the points until they're few, and passes down
// only the pieces that come near them.
pub fn add_touched(edit found: Set<Point>, points: [Point], pieces: [Piece]) {
  decreases points.size
  claim terminates
  claim every point: Point {
    found.has(point)
      == ((old found).has(point)
        or (points.has(point) and any_overlaps(pieces, Rectangle.at(point))))
  }

  if points.size <= few_points {
    for point in points {
      if pieces.any(piece => piece.touches(Rectangle.at(point))) { found.add(point) }
    }

    return
  }

  bounds = Rectangle.around(points)
  near = pieces.filter(piece => piece.touches(bounds))
  prove every point in points {
    any_overlaps(near, Rectangle.at(point)) == any_overlaps(pieces, Rectangle.at(point))
  } by {
    near_pieces_suffice(pieces, near, Rectangle.at(point), bounds)
  }

  if near.is_empty() { return }

  // Inside a wide path, thousands of pieces stay near however few the points are, but one of them
  // soon has all of the points. This also settles a heap on one spot, which can't be halved.
  likely = near[near.size / 2]
  if points.all(point => likely.touches(Rectangle.at(point))) {
    found.extend(points)
  } else {
    // allow(deep-input): each level halves the bounds
    add_touched(edit found, points.filter(point => bounds.is_in_first_half(point)), near)
    add_touched(edit found, points.filter(point => not bounds.is_in_first_half(point)), near)
  }
}
