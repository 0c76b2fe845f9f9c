// Checks where seeds land, through the public calls. A claim can say that no seed goes too far, but
// not that seeds go everywhere they should, so these tests count them, from the smallest scale to
// the largest. Each margin is at least four standard deviations.
import random
import thicket { Ground, Landscape, Point, Species }

const longest = 500_000_000

// It's tall enough to seed as soon as it takes root.
const weed = Species {
  name: "weed",
  growth: 100,
  full_height: 100,
  full_crown_radius: 1,
  seeds_per_season: 0.0,
  seed_range: 0,
  lifespan: 10,
  shade_tolerance: 100,
}

fn open_ground(columns: Int, rows: Int, cell_size: Int) -> Ground {
  Ground(columns, cell_size, List.filled(columns * rows, :soil(50)))
}

// Returns the seedlings' positions after a season of one parent on the largest map.
fn seedlings_around(parent: Point, seed_range: Int, seed_count: Int) -> List<Point> {
  habits = Species { ..weed, seeds_per_season: F64(seed_count), seed_range }
  var land = Landscape(open_ground(1, 1, longest), [weed, habits]), rng = random.new(1)
  land.plant(1, parent, edit rng)
  land.advance(edit rng).seedlings.map(plant => plant.position)
}

// Each seed lands anywhere within a reach of its own, which is anything up to the range. So the
// share that lands beyond a fraction t of the range is (1 - t)².
fn expect_whole_range(parent: Point, landed: [Point], seed_range: Int) {
  fractions = landed.map(point => F64(parent.squared_distance(point)).sqrt() / F64(seed_range))
  for percent in [10, 25, 50, 75, 90, 95, 100] {
    fraction = F64(percent) / 100.0
    expected = F64(landed.size) * (1.0 - fraction).powi(2)
    expect (F64(fractions.count(each => each > fraction)) - expected).abs() <= 4.0 * expected.sqrt()
  }
}

test "a season throws seed over the whole of its range, in every direction" {
  seed_range = each(1_000, 70_000, 3_000_000, longest / 2 - 1)
  parent = Point { x: longest / 2, y: longest / 2 }
  landed = seedlings_around(parent, seed_range, 16_000)
  expect landed.size == 16_000
  expect_whole_range(parent, landed, seed_range)

  var eighths = List.filled(8, 0)
  for point in landed {
    (x, y) = (point.x - parent.x, point.y - parent.y)
    eighths[4 * Int(x > 0) + 2 * Int(y > 0) + Int(x.abs() > y.abs())] += 1
  }

  expect eighths.all(count => 1_800 < count < 2_200)
}

test "the longest range carries seed from a corner across the largest map" {
  corner = Point { x: each(0, longest - 1), y: 0 }
  landed = seedlings_around(corner, longest, 40_000)

  // Three quarters are lost off the map.
  expect 9_600 < landed.size < 10_400
  expect_whole_range(corner, landed, longest)
}

test "the shortest ranges reach every point that's within them" {
  (seed_range, points_within) = each((0, 1), (1, 5), (2, 13), (5, 81))
  expect Set.of(seedlings_around(Point { x: 9, y: 9 }, seed_range, 4_000)).size == points_within
}

// Returns the seedlings' positions after scattering seed on a map that suits all of it.
fn scattered_on(ground: Ground, seed_count: Int) -> List<Point> {
  var land = Landscape(ground, [weed]), rng = random.new(1)
  land.scatter(0, seed_count, edit rng).seedlings.map(plant => plant.position)
}

test "scattered seed covers the whole of a map evenly, whatever its shape" {
  (columns, rows) = each((1, 1), (2, 3), (3, 2), (1, 2_000), (2_000, 1))
  cell_size = each(1_000, longest / max(columns, rows))
  (width, depth) = (columns * cell_size, rows * cell_size)
  landed = scattered_on(open_ground(columns, rows, cell_size), 10_000)

  var blocks = List.filled(25, 0)
  for point in landed { blocks[5 * point.y / depth * 5 + 5 * point.x / width] += 1 }
  expect landed.size == 10_000 and blocks.all(count => 320 < count < 480)

  // Some of it is within half a percent of each edge.
  for (low, high) in [(0, 1), (199, 200)] {
    expect landed.any(point => low * width <= 200 * point.x < high * width)
    expect landed.any(point => low * depth <= 200 * point.y < high * depth)
  }
}

test "scattered seed reaches every point of a tiny map" {
  (columns, rows, cell_size) = (each(1..4), each(1..4), each(1, 2))
  landed = scattered_on(open_ground(columns, rows, cell_size), 1_000)
  expect Set.of(landed).size == columns * rows * cell_size * cell_size
}

test "each parent drops its own seeds, around its own stem" {
  var land = Landscape(open_ground(1, 1, longest), [Species { ..weed, seeds_per_season: 2.0 }])
  var rng = random.new(1)
  stems = land.scatter(0, 6_000, edit rng).seedlings.map(plant => plant.position)
  landed = land.advance(edit rng).seedlings.map(plant => plant.position)
  expect landed.size == 2 * stems.size
  expect landed.chunks(2).map(pair => (pair[0], pair[1])) == stems.map(stem => (stem, stem))
}
