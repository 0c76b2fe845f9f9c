// Why an area's pieces can stand in for it.
part of area

proof fn first_stretch_adds_nothing(area: Area, target: Rectangle) {
  claim if area is :path(points, radius) {
    area.overlaps(target)
      == any at in 0..points.size { stretch_to(at, points, radius).overlaps(target) }
  }

  if area is :path(points, radius) and points.size >= 2 {
    start_is_in_stretch(Stretch { from: points[0], to: points[1], radius }, target)
  }
}

// An area overlaps every rectangle around one of its points.
pub proof fn point_is_overlapped(area: Area, point: Point, target: Rectangle) {
  require area.has(point), target.has(point)
  claim area.overlaps(target)

  match area {
    :circle(center, radius) => {
      prove Stretch { from: center, to: center, radius }.meets(target, Meeting {
        x: point.x,
        y: point.y,
        along: 0,
        scale: 1,
      })
    }
    :rectangle(_, _) => {}
    :path(_, _) => first_stretch_adds_nothing(area, target)
  }
}

proof fn overlapped_point_is_had(area: Area, point: Point) {
  claim area.overlaps(Rectangle.at(point)) == area.has(point)

  if area is :circle(center, radius) {
    prove Stretch { from: center, to: center, radius }.touches(Rectangle.at(point))
      == area.has(point)
  }
}
