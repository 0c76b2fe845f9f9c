fn crown_at(x: Int, radius: Extent, height: Extent) -> Crown {
  Crown { center: Point { x, y: 0 }, radius, height }
}

fn light_beside(crown: Crown, neighbor: Crown) -> Percent {
  crown.light(crown.cover_from(neighbor))
}

test "the shorter plant loses the light, even if its crown is the wider" {
  tall = crown_at(0, 1_000, 5_001)
  short = crown_at(0, 2_000, 5_000)
  expect light_beside(tall, short) == 100

  // It loses three quarters of the light on a quarter of its crown.
  expect light_beside(short, tall) == 81
}

test "an equal loses half of what a shorter plant would" {
  crown = crown_at(0, 1_000, 5_000)
  expect light_beside(crown, crown_at(0, 1_000, 5_001)) == 100 - 75
  expect light_beside(crown, crown) == 62  // This is 100 - 37.5, rounded down.
}

test "crowns that only touch lose nothing, and the least overlap costs something" {
  short = crown_at(0, 1_000, 1)
  expect light_beside(short, crown_at(3_000, 2_000, 2)) == 100
  expect light_beside(short, crown_at(2_999, 2_000, 2)) == 99
}

test "each layer of crowns lets a quarter of the light through" {
  crown = crown_at(0, each(1, 1_000_000), 1)
  lights = List.filled_by(7, layers => crown.light(layers * crown.full_cover()))
  expect lights == [100, 25, 6, 1, 0, 0, 0]
  expect crown.light(Int.max_value()) == 0
}

test "the largest crowns, a radius apart, have 39.1% in common" {
  shared_area = overlap(crown_at(0, 1_000_000, 1), crown_at(1_000_000, 1_000_000, 1))

  // The exact share is 2/3 - √3/2π.
  expect shared_area == 391_002_218_956
}

test "the smallest crowns on the edge of the largest are half covered" {
  expect overlap(crown_at(0, 1_000_000, 1), crown_at(1_000_000, 10, 1)) == 50
}

test "an overlap is within a percent of a count of the points in both crowns" {
  a = crown_at(0, 100, 1)
  b = crown_at(each(0, 1, 30, 60, 99, 140, 200, 290), each(40, 100, 200), 1)
  var points = 0
  for x in -100..=100 {
    for y in -100..=100 {
      across = x - b.center.x
      if x * x + y * y < 100 * 100 and across * across + y * y < b.area() { points += 1 }
    }
  }

  expect (F64(overlap(a, b)) - F64(points) / pi).abs() < 0.01 * F64(min(a.area(), b.area()))
}

// Adds up thin strips across the smaller crown, in units of that crown's area. The crowns are on
// the x axis, and this shares no formula with `overlap`.
fn share_by_strips(small: F64, large: F64, distance: F64) -> F64 {
  strips = 4_000
  var area = 0.0
  for strip in 0..strips {
    y = small * (2.0 * (F64(strip) + 0.5) / F64(strips) - 1.0)
    (in_small, in_large) = ((small * small - y * y).sqrt(), (large * large - y * y).sqrt())
    length = min(distance + in_small, in_large) - max(distance - in_small, -in_large)
    area += max(length, 0.0) * 2.0 * small / F64(strips)
  }

  area / (pi * small * small)
}

test "an overlap has the right size for crowns from a millimeter to a kilometer" {
  radii = [1, 7, 150, 4_000, 33_000, 250_000, 1_000_000]
  for at, small in radii {
    for large in radii[at..] {
      // From just inside the larger crown to just outside it.
      for tenths in -11..=11 {
        distance = max(large + small * tenths / 10, 0)
        (a, b) = (crown_at(0, large, 1), crown_at(distance, small, 1))
        area = F64(small * small)
        exact = share_by_strips(F64(small), F64(large), F64(distance)) * area

        // It's rounded up to a whole unit, and the strips are good to a part in 100,000.
        expect -1e-5 * area <= F64(overlap(a, b)) - exact <= 1.0 + 1e-5 * area
      }
    }
  }
}
