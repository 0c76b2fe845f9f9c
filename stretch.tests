import random
import ./geometry { max_length }
import ./textbook { line_reaches_rectangle }

fn Stretch.plainly_touches(self, target: Rectangle) -> Bool {
  line_reaches_rectangle(@from, @to, @radius, target.low, target.high)
}

test "every small stretch touches the rectangles that it plainly should" {
  target = Rectangle.between(Point { x: 3, y: 3 }, Point { x: each(3, 4, 6), y: each(3, 5) })
  points = List.filled_by(100, at => Point { x: at % 10, y: at / 10 })
  radius = each(0..4)
  for from in points {
    for to in points {
      stretch = Stretch { from, to, radius }
      expect stretch.touches(target) == stretch.plainly_touches(target)
    }
  }
}

test "so does a stretch of any size" (stretch: Stretch, corner: Point, opposite: Point) {
  target = Rectangle.between(corner, opposite)
  expect stretch.touches(target) == stretch.plainly_touches(target)
}

fn anywhere(edit rng: random.Rng) -> Point {
  [x, y] = List.filled_by(2, _ => match rng.below(6) {
    0 => -max_length
    1 => 2 * max_length
    else => rng.between(-max_length, 2 * max_length)
  }) else panic("there are two")

  Point { x, y }
}

test "the longest stretches reach a rectangle at just the right radius" (seed: Int) {
  var rng = random.new(seed)
  for _ in 0..20 {
    (from, to, corner) = (anywhere(edit rng), anywhere(edit rng), anywhere(edit rng))
    target = Rectangle.between(corner, if rng.chance(0.5) { corner } else { anywhere(edit rng) })

    // A search by halves ends by trying the radii on either side of the true distance.
    var low = 0, high = max_length
    while low <= high {
      stretch = Stretch { from, to, radius: (low + high) / 2 }
      expect stretch.touches(target) == stretch.plainly_touches(target)
      if stretch.touches(target) { high = stretch.radius - 1 } else { low = stretch.radius + 1 }
    }
  }
}
