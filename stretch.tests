import random
import ./geometry { max_length }

// The textbook distance from a point to a line, in numbers that can't overflow.
fn Stretch.plainly_has(self, point: Point) -> Bool {
  if [@from, @to].any(end => end.squared_distance(point) <= @radius * @radius) { return true }
  (dx, dy, x, y) = (@to.x - @from.x, @to.y - @from.y, point.x - @from.x, point.y - @from.y)
  (along, squared_length) = (i128(x * dx + y * dy), i128(dx * dx + dy * dy))

  // This is Pythagoras, with each side multiplied by the line's length.
  0 < along < squared_length
    and squared_length * (x * x + y * y) - along * along <= squared_length * (@radius * @radius)
}

fn side(from: Point, to: Point, point: Point) -> Int {
  ((to.x - from.x) * (point.y - from.y) - (to.y - from.y) * (point.x - from.x)).sign()
}

// Two shapes with straight edges meet if one starts inside the other or their edges cross.
// Otherwise they're nearest at a corner of one of them.
fn Stretch.plainly_touches(self, target: Rectangle) -> Bool {
  (low, high) = (target.low, target.high)
  if low.x <= @from.x <= high.x and low.y <= @from.y <= high.y { return true }
  corners = [low, Point { x: high.x, y: low.y }, high, Point { x: low.x, y: high.y }]
  for at, from in corners {
    to = corners[(at + 1) % 4]
    edge = Stretch { from, to, radius: @radius }
    if @plainly_has(from) or edge.plainly_has(@from) or edge.plainly_has(@to) { return true }
    if side(@from, @to, from) * side(@from, @to, to) < 0
        and side(from, to, @from) * side(from, to, @to) < 0 {
      return true
    }
  }

  false
}

test "every small stretch touches the rectangles that it plainly should" {
  target = Rectangle.between(Point { x: 3, y: 3 }, Point { x: each(3, 4, 6), y: each(3, 5) })
  points = List.filled_by(100, at => Point { x: at % 10, y: at / 10 })
  radius = each(0..4)
  for from in points {
    for to in points {
      stretch = Stretch { from, to, radius }
      expect stretch.touches(target) == stretch.plainly_touches(target)
    }
  }
}

test "so does a stretch of any size" (stretch: Stretch, corner: Point, opposite: Point) {
  target = Rectangle.between(corner, opposite)
  expect stretch.touches(target) == stretch.plainly_touches(target)
}

fn anywhere(edit rng: random.Rng) -> Point {
  [x, y] = List.filled_by(2, _ => match rng.below(6) {
    0 => -max_length
    1 => 2 * max_length
    else => rng.between(-max_length, 2 * max_length)
  }) else panic("there are two")

  Point { x, y }
}

test "the longest stretches reach a rectangle at just the right radius" (seed: Int) {
  var rng = random.new(seed)
  for _ in 0..20 {
    (from, to, corner) = (anywhere(edit rng), anywhere(edit rng), anywhere(edit rng))
    target = Rectangle.between(corner, if rng.chance(0.5) { corner } else { anywhere(edit rng) })

    // A search by halves ends by trying the radii on either side of the true distance.
    var low = 0, high = max_length
    while low <= high {
      stretch = Stretch { from, to, radius: (low + high) / 2 }
      expect stretch.touches(target) == stretch.plainly_touches(target)
      if stretch.touches(target) { high = stretch.radius - 1 } else { low = stretch.radius + 1 }
    }
  }
}
