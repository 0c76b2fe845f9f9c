// Which cells a change to the ground reaches, and which plants it uproots.
import random
import thicket { Area, Cell, Death, Ground, Landscape, Report, Species }
import ./plot { at, bare, cells_of, hardy_poplar, poplar }

// Lists the [column, row] of each cell that's forbidden, row by row.
fn forbidden_cells(land: Landscape) -> List<(Int, Int)> {
  cells = cells_of(land)
  expect cells.all(cell => cell is :forbidden | :soil(50))
  indexes = List.filled_by(9, index => index).filter(index => cells[index] == :forbidden)
  indexes.map(index => (index % 3, index / 3))
}

test "a road uproots the plants in the cells that it touches, and can be made soil again" {
  var land = bare(), rng = random.new(1)
  doomed = [at(1_000, 11_000), at(15_000, 15_000)].map(point => land.plant(0, point, edit rng))
  spared = land.plant(0, at(15_000, 20_000), edit rng)

  road = Area.path([at(-5_000, 15_000), at(35_000, 15_000)], 500)
  report = land.change_ground(road, :forbid)
  expect forbidden_cells(land) == [(0, 1), (1, 1), (2, 1)]
  expect report.deaths == doomed.map(plant => Death { plant, cause: :uprooted })
  expect report.seedlings.is_empty() and land.plants == [spared]
  expect land.plant(0, at(25_000, 19_999), edit rng) fails :forbidden

  expect land.change_ground(road, :soil(45)).deaths.is_empty()
  expect land.plant(0, at(25_000, 19_999), edit rng) succeeds
}

test "a circle, or a path of one point, changes a cell that it reaches by a millimeter" {
  radius = each(4_999, 5_000, 5_001)
  center = at(15_000, 15_000)
  var land = bare()
  land.change_ground(each(Area.circle(center, radius), Area.path([center], radius)), :forbid)
  expected: List<(Int, Int)> = match radius {
    4_999 => [(1, 1)]
    5_000 => [(1, 1), (2, 1), (1, 2)]
    else => [(1, 0), (0, 1), (1, 1), (2, 1), (1, 2)]
  }

  expect forbidden_cells(land) == expected
}

test "a path of no points changes nothing" {
  var land = bare()
  land.change_ground(Area.path([], 5_001), :forbid)
  expect forbidden_cells(land).is_empty()
}

test "a shift applies once where a path doubles back, stops at 100, and skips forbidden cells" {
  var land = bare()
  land.change_ground(Area.rectangle(at(10_000, 0), at(19_999, 9_999)), :forbid)
  expect forbidden_cells(land) == [(1, 0)]

  path = Area.path([at(5_000, 5_000), at(25_000, 5_000), at(25_000, 25_000), at(25_000, 5_000)], 0)
  for (amount, wetness) in [(30, 80), (30, 100), (-30, 70)] {
    land.change_ground(path, :shift(amount))
    (shifted, same) = (Cell.soil(wetness), Cell.soil(50))
    expect cells_of(land)
      == [shifted, :forbidden, shifted, same, same, shifted, same, same, shifted]
  }
}

test "scattered and dropped seed goes by the changed map" {
  var land =
    bare(Species { ..hardy_poplar, growth: 20_000, seeds_per_season: 20.0, seed_range: 30_000 })
  var rng = random.new(1)
  land.change_ground(Area.rectangle(at(0, 0), at(29_999, 29_999)), each(:forbid, :shift(-11)))
  land.change_ground(Area.circle(at(0, 0), 0), :soil(40))
  for report in [land.scatter(0, 100, edit rng), land.advance(edit rng)] {
    expect not report.seedlings.is_empty()
    expect report.seedlings.all(plant => plant.position.x < 10_000 and plant.position.y < 10_000)
  }
}

// The road spans all of the short row, and so little of the long one that its plants are looked up.
test "a road that leaves the map to go around a cell spares the plant there" {
  columns = each(3, 100)
  var land = Landscape(Ground(columns, 10_000, List.filled(columns, Cell.soil(50))), [poplar])
  var rng = random.new(1)
  plants = [25_000, 15_000, 5_000].map(x => land.plant(0, at(x, 5_000), edit rng))

  road = Area.path([at(5_000, 5_000), at(5_000, -5_000), at(25_000, -5_000), at(25_000, 5_000)], 0)
  report = land.change_ground(road, :forbid)
  expect report.deaths == [plants[0], plants[2]].map(plant => Death { plant, cause: :uprooted })
  expect land.plants == [plants[1]]
}

// It takes a few dozen small changes between seasons before the plants are looked up by place.
test "in a long run of small edits, each uproots just the plants on its cells" (seed: Int) {
  var rng = random.new(seed), felled = Report {}
  (columns, rows) = each((12, 8), (8, 12))
  ground = Ground(columns, 3, List.filled(columns * rows, Cell.soil(50)))
  var land = Landscape(ground, [Species { ..hardy_poplar, lifespan: 3, shade_tolerance: 100 }])
  land.scatter(0, 150, edit rng)
  for _ in 0..200 {
    point = at(rng.below(ground.width()), rng.below(ground.depth()))
    area = Area.circle(point, rng.below(3))
    match rng.below(100) {
      0 => land.advance(edit rng)
      1..=5 => land.scatter(0, 10, edit rng)
      6..=15 => felled.deaths.append(land.clear(area).deaths)
      16..=20 => land.put_back(felled)
      21..=50 => land.change_ground(area, :soil(50))
      else => {
        before = land.plants
        deaths = land.change_ground(area, :forbid).deaths
        doomed = before.filter(plant => land.ground.cell_at(plant.position) == :forbidden)
        expect deaths == doomed.map(plant => Death { plant, cause: :uprooted })
        expect land.plants == before.filter(plant => not doomed.has(plant))
      }
    }
  }
}
