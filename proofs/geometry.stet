// Why an area's pieces can stand in for it.
part of geometry

proof fn first_stretch_adds_nothing(area: Area, target: Rectangle) {
  claim if area is :path(points, radius) {
    area.overlaps(target)
      == any at in 0..points.size { stretch_to(at, points, radius).overlaps(target) }
  }

  if area is :path(points, radius) and points.size >= 2 {
    start_is_in_stretch(Stretch { from: points[0], to: points[1], radius }, target)
  }
}

// The pieces that miss a rectangle miss all that's inside it.
pub proof fn near_pieces_suffice(
  pieces: [Piece],
  near: [Piece],
  inner: Rectangle,
  outer: Rectangle,
) {
  require outer.has(inner.low), outer.has(inner.high)
  require near == pieces.filter(piece => piece.overlaps(outer))
  claim any_overlaps(near, inner) == any_overlaps(pieces, inner)
}

// An area overlaps every rectangle around one of its points.
pub proof fn point_is_overlapped(area: Area, point: Point, target: Rectangle) {
  require area.has(point), target.has(point)
  claim area.overlaps(target)

  match area {
    :circle(center, radius) => {
      prove Stretch { from: center, to: center, radius }.meets(target, Meeting {
        x: point.x,
        y: point.y,
        along: 0,
        scale: 1,
      })
    }
    :rectangle(_, _) => {}
    :path(_, _) => first_stretch_adds_nothing(area, target)
  }
}

proof fn overlapped_point_is_had(area: Area, point: Point) {
  claim area.overlaps(Rectangle.at(point)) == area.has(point)

  if area is :circle(center, radius) {
    prove Stretch { from: center, to: center, radius }.touches(Rectangle.at(point))
      == area.has(point)
  }
}
