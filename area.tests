import ./geometry { max_length }

test "a circle includes its edge" {
  circle = Area.circle(Point { x: 10, y: 20 }, 5)
  expect circle.has(Point { x: 13, y: 16 }) and not circle.has(Point { x: 14, y: 16 })
}

test "a rectangle includes its edges, whichever corners it's given by" {
  (left, right) = each((1, 3), (3, 1))
  (top, bottom) = each((5, 6), (6, 5))
  rectangle = Area.rectangle(Point { x: left, y: top }, Point { x: right, y: bottom })
  (x, y) = (each(0..5), each(4..8))
  expect rectangle.has(Point { x, y }) == (x is 1..=3 and y is 5..=6)
}

test "the farthest points can be compared" {
  low = Point { x: -max_length, y: -max_length }
  expect not Area.circle(low, max_length).has(Point { x: 2 * max_length, y: 2 * max_length })
}

test "a path has round ends and bends, and doesn't join its last point to its first" {
  path = Area.path([Point { x: 0, y: 0 }, Point { x: 100, y: 0 }, Point { x: 100, y: 100 }], 5)
  for (x, y) in [(-3, -4), (50, 5), (103, -4), (95, 50), (100, 105)] {
    expect path.has(Point { x, y })
  }

  for (x, y) in [(-4, -4), (50, 6), (104, -4), (94, 50), (100, 106), (50, 50)] {
    expect not path.has(Point { x, y })
  }
}

test "a path of one point is a circle, and a path of none holds nothing" {
  (center, point) = (Point { x: 2, y: 1 }, Point { x: each(-4..9), y: each(-5..8) })
  expect Area.path(List.filled(each(1, 3), center), 5).has(point)
    == Area.circle(center, 5).has(point)
  expect not Area.path([], max_length).has(point)
}

test "a path between the farthest points is exact" {
  (low, high) = (-max_length, 2 * max_length)
  diagonal: List<Point> = [Point { x: low, y: low }, Point { x: high, y: high }]
  expect Area.path(diagonal, 0).has(Point { x: 7, y: 7 })
  expect not Area.path(diagonal, 0).has(Point { x: 7, y: 8 })
  expect not Area.path(diagonal, max_length).has(Point { x: low, y: high })

  // The radius times the root of 2 is 707,106,781.2.
  expect Area.path(diagonal, max_length).has(Point { x: 0, y: 707_106_781 })
  expect not Area.path(diagonal, max_length).has(Point { x: 0, y: 707_106_782 })
}
