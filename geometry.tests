test "a circle includes its edge" {
  circle = Area.circle(Point { x: 10, y: 20 }, 5)
  expect circle.has(Point { x: 13, y: 16 }) and not circle.has(Point { x: 14, y: 16 })
}

test "a rectangle includes its edges, whichever corners it's given by" {
  (left, right) = each((1, 3), (3, 1))
  (top, bottom) = each((5, 6), (6, 5))
  rectangle = Area.rectangle(Point { x: left, y: top }, Point { x: right, y: bottom })
  (x, y) = (each(0..5), each(4..8))
  expect rectangle.has(Point { x, y }) == (x is 1..=3 and y is 5..=6)
}

test "the farthest points can be compared" {
  low = Point { x: -max_length, y: -max_length }
  expect not Area.circle(low, max_length).has(Point { x: 2 * max_length, y: 2 * max_length })
}
