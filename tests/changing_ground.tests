// The owner's cases for paths, changes to the ground and plants on the wrong soil.
import random
import thicket { Area, Cell, Death, Ground, Landscape, Point, Species }

const tree = Species {
  name: "tree",
  growth: 1_000,
  full_height: 20_000,
  full_crown_radius: 2_000,
  seeds_per_season: 0.0,
  seed_range: 0,
  lifespan: 300,
  shade_tolerance: 50,
  driest: 40,
  wettest: 60,
}

fn bare(habits: Species = tree) -> Landscape {
  Landscape(Ground(3, 10_000, List.filled(9, Cell.soil(50))), [habits])
}

fn at(x: Int, y: Int) -> Point { Point { x, y } }

// Lists the map's cells, row by row.
fn cells_of(land: Landscape) -> List<Cell> {
  List.filled_by(9, index => {
    land.ground.cell_at(at(index % 3 * 10_000, index / 3 * 10_000)) else panic("it's on the map")
  })
}

// Lists the [column, row] of each cell that's forbidden, row by row.
fn forbidden_cells(land: Landscape) -> List<(Int, Int)> {
  cells = cells_of(land)
  expect cells.all(cell => cell is :forbidden | :soil(50))
  indexes = List.filled_by(9, index => index).filter(index => cells[index] == :forbidden)
  indexes.map(index => (index % 3, index / 3))
}

test "a road uproots the plants in the cells that it touches, and can be made soil again" {
  var land = bare(), rng = random.new(1)
  doomed = [at(1_000, 11_000), at(15_000, 15_000)].map(point => land.plant(0, point, edit rng))
  spared = land.plant(0, at(15_000, 20_000), edit rng)

  road = Area.path([at(-5_000, 15_000), at(35_000, 15_000)], 500)
  report = land.change_ground(road, :forbid)
  expect forbidden_cells(land) == [(0, 1), (1, 1), (2, 1)]
  expect report.deaths == doomed.map(plant => Death { plant, cause: :uprooted })
  expect report.seedlings.is_empty() and land.plants == [spared]
  expect land.plant(0, at(25_000, 19_999), edit rng) fails :forbidden

  expect land.change_ground(road, :soil(45)).deaths.is_empty()
  expect land.plant(0, at(25_000, 19_999), edit rng) succeeds
}

test "a circle, or a path of one point, changes a cell that it reaches by a millimeter" {
  radius = each(4_999, 5_000, 5_001)
  center = at(15_000, 15_000)
  var land = bare()
  land.change_ground(each(Area.circle(center, radius), Area.path([center], radius)), :forbid)
  expected: List<(Int, Int)> = match radius {
    4_999 => [(1, 1)]
    5_000 => [(1, 1), (2, 1), (1, 2)]
    else => [(1, 0), (0, 1), (1, 1), (2, 1), (1, 2)]
  }

  expect forbidden_cells(land) == expected
}

test "a path of no points changes nothing" {
  var land = bare()
  land.change_ground(Area.path([], 5_001), :forbid)
  expect forbidden_cells(land).is_empty()
}

test "a shift applies once where a path doubles back, stops at 100, and skips forbidden cells" {
  var land = bare()
  land.change_ground(Area.rectangle(at(10_000, 0), at(19_999, 9_999)), :forbid)
  expect forbidden_cells(land) == [(1, 0)]

  path = Area.path([at(5_000, 5_000), at(25_000, 5_000), at(25_000, 25_000), at(25_000, 5_000)], 0)
  for (amount, wetness) in [(30, 80), (30, 100), (-30, 70)] {
    land.change_ground(path, :shift(amount))
    (shifted, same) = (Cell.soil(wetness), Cell.soil(50))
    expect cells_of(land)
      == [shifted, :forbidden, shifted, same, same, shifted, same, same, shifted]
  }
}

test "scattered and dropped seed goes by the changed map" {
  var land = bare(Species { ..tree, growth: 20_000, seeds_per_season: 20.0, seed_range: 30_000 })
  var rng = random.new(1)
  land.change_ground(Area.rectangle(at(0, 0), at(29_999, 29_999)), each(:forbid, :shift(-11)))
  land.change_ground(Area.circle(at(0, 0), 0), :soil(40))
  for report in [land.scatter(0, 100, edit rng), land.advance(edit rng)] {
    expect not report.seedlings.is_empty()
    expect report.seedlings.all(plant => plant.position.x < 10_000 and plant.position.y < 10_000)
  }
}

test "clearing a path takes the plants on its edge, and leaves the map as it was" {
  var land = bare(), rng = random.new(1)
  inside = [at(3_400, 3_800), at(8_800, 6_600)].map(point => land.plant(0, point, edit rng))
  outside = [at(3_400, 3_801), at(8_801, 6_600)].map(point => land.plant(0, point, edit rng))
  report = land.clear(Area.path([at(0, 0), at(8_000, 6_000)], 1_000))
  expect report.deaths == inside.map(plant => Death { plant, cause: :cleared })
  expect land.plants == outside and cells_of(land) == cells_of(bare())
}

test "clearing a path of 500 km is exact to the millimeter" {
  var land = Landscape(Ground(1, 500_000_000, [:soil(50)]), [tree]), rng = random.new(1)
  inside = land.plant(0, at(199_999_400, 150_000_800), edit rng)
  outside = land.plant(0, at(199_999_400, 150_000_801), edit rng)
  report = land.clear(Area.path([at(0, 0), at(400_000_000, 300_000_000)], 1_000))
  expect report.deaths == [Death { plant: inside, cause: :cleared }] and land.plants == [outside]
}
