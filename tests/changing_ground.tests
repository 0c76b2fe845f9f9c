// The owner's cases for paths, changes to the ground and plants on the wrong soil.
import random
import thicket {
  Area, Cause, Cell, Death, Ground, Landscape, Percent, Plant, Point, Report, Species,
}

const tree = Species {
  name: "tree",
  growth: 1_000,
  full_height: 20_000,
  full_crown_radius: 2_000,
  seeds_per_season: 0.0,
  seed_range: 0,
  lifespan: 300,
  shade_tolerance: 50,
  driest: 40,
  wettest: 60,
  endurance: 2,
}

fn bare(habits: Species = tree) -> Landscape {
  Landscape(Ground(3, 10_000, List.filled(9, Cell.soil(50))), [habits])
}

fn at(x: Int, y: Int) -> Point { Point { x, y } }

// Lists the map's cells, row by row.
fn cells_of(land: Landscape) -> List<Cell> {
  List.filled_by(9, index => {
    land.ground.cell_at(at(index % 3 * 10_000, index / 3 * 10_000)) else panic("it's on the map")
  })
}

// Lists the [column, row] of each cell that's forbidden, row by row.
fn forbidden_cells(land: Landscape) -> List<(Int, Int)> {
  cells = cells_of(land)
  expect cells.all(cell => cell is :forbidden | :soil(50))
  indexes = List.filled_by(9, index => index).filter(index => cells[index] == :forbidden)
  indexes.map(index => (index % 3, index / 3))
}

test "a road uproots the plants in the cells that it touches, and can be made soil again" {
  var land = bare(), rng = random.new(1)
  doomed = [at(1_000, 11_000), at(15_000, 15_000)].map(point => land.plant(0, point, edit rng))
  spared = land.plant(0, at(15_000, 20_000), edit rng)

  road = Area.path([at(-5_000, 15_000), at(35_000, 15_000)], 500)
  report = land.change_ground(road, :forbid)
  expect forbidden_cells(land) == [(0, 1), (1, 1), (2, 1)]
  expect report.deaths == doomed.map(plant => Death { plant, cause: :uprooted })
  expect report.seedlings.is_empty() and land.plants == [spared]
  expect land.plant(0, at(25_000, 19_999), edit rng) fails :forbidden

  expect land.change_ground(road, :soil(45)).deaths.is_empty()
  expect land.plant(0, at(25_000, 19_999), edit rng) succeeds
}

test "a circle, or a path of one point, changes a cell that it reaches by a millimeter" {
  radius = each(4_999, 5_000, 5_001)
  center = at(15_000, 15_000)
  var land = bare()
  land.change_ground(each(Area.circle(center, radius), Area.path([center], radius)), :forbid)
  expected: List<(Int, Int)> = match radius {
    4_999 => [(1, 1)]
    5_000 => [(1, 1), (2, 1), (1, 2)]
    else => [(1, 0), (0, 1), (1, 1), (2, 1), (1, 2)]
  }

  expect forbidden_cells(land) == expected
}

test "a path of no points changes nothing" {
  var land = bare()
  land.change_ground(Area.path([], 5_001), :forbid)
  expect forbidden_cells(land).is_empty()
}

test "a shift applies once where a path doubles back, stops at 100, and skips forbidden cells" {
  var land = bare()
  land.change_ground(Area.rectangle(at(10_000, 0), at(19_999, 9_999)), :forbid)
  expect forbidden_cells(land) == [(1, 0)]

  path = Area.path([at(5_000, 5_000), at(25_000, 5_000), at(25_000, 25_000), at(25_000, 5_000)], 0)
  for (amount, wetness) in [(30, 80), (30, 100), (-30, 70)] {
    land.change_ground(path, :shift(amount))
    (shifted, same) = (Cell.soil(wetness), Cell.soil(50))
    expect cells_of(land)
      == [shifted, :forbidden, shifted, same, same, shifted, same, same, shifted]
  }
}

test "scattered and dropped seed goes by the changed map" {
  var land = bare(Species { ..tree, growth: 20_000, seeds_per_season: 20.0, seed_range: 30_000 })
  var rng = random.new(1)
  land.change_ground(Area.rectangle(at(0, 0), at(29_999, 29_999)), each(:forbid, :shift(-11)))
  land.change_ground(Area.circle(at(0, 0), 0), :soil(40))
  for report in [land.scatter(0, 100, edit rng), land.advance(edit rng)] {
    expect not report.seedlings.is_empty()
    expect report.seedlings.all(plant => plant.position.x < 10_000 and plant.position.y < 10_000)
  }
}

test "clearing a path takes the plants on its edge, and leaves the map as it was" {
  var land = bare(), rng = random.new(1)
  inside = [at(3_400, 3_800), at(8_800, 6_600)].map(point => land.plant(0, point, edit rng))
  outside = [at(3_400, 3_801), at(8_801, 6_600)].map(point => land.plant(0, point, edit rng))
  report = land.clear(Area.path([at(0, 0), at(8_000, 6_000)], 1_000))
  expect report.deaths == inside.map(plant => Death { plant, cause: :cleared })
  expect land.plants == outside and cells_of(land) == cells_of(bare())
}

test "clearing a path of 500 km is exact to the millimeter" {
  var land = Landscape(Ground(1, 500_000_000, [:soil(50)]), [tree]), rng = random.new(1)
  inside = land.plant(0, at(199_999_400, 150_000_800), edit rng)
  outside = land.plant(0, at(199_999_400, 150_000_801), edit rng)
  report = land.clear(Area.path([at(0, 0), at(400_000_000, 300_000_000)], 1_000))
  expect report.deaths == [Death { plant: inside, cause: :cleared }] and land.plants == [outside]
}

test "clearing a path of many points takes just the plants that it has" (seed: Int) {
  // On the smallest map, the plants stand in heaps.
  width = each(3, 300, 500_000_000)
  var land = Landscape(Ground(1, width, [:soil(50)]), [tree]), rng = random.new(seed)
  before = land.scatter(0, 200, edit rng).seedlings
  points = List.filled_by(rng.between(50, 150), step => at(width * step / 150, rng.below(width)))
  path = Area.path(points, each(0, width / 300, width / 4))

  felled = land.clear(path).deaths.map(death => death.plant)
  expect felled == before.filter(plant => path.has(plant.position))
  expect land.plants == before.filter(plant => not path.has(plant.position))
}

const spot = Point { x: 5_000, y: 5_000 }

// Makes the cell under `spot` soil of this wetness, which kills nothing by itself.
fn set_wetness(edit land: Landscape, wetness: Percent) {
  before = land.plants
  expect land.change_ground(Area.circle(spot, 0), :soil(wetness)).deaths.is_empty()
  expect land.plants == before
}

// Returns a landscape whose one plant has stood for two seasons on soil that's too wet.
fn after_two_wet_seasons() -> Landscape {
  var land = bare(), rng = random.new(1)
  seedling = land.plant(0, spot, edit rng)
  set_wetness(edit land, 61)
  expect land.plant(0, at(5_001, 5_000), edit rng) fails :too_wet
  for _ in 0..2 { land.advance(edit rng) }
  expect seedling.stress == 0 and land.plants == [Plant { ..seedling, age: 2, stress: 2 }]
  land
}

test "a plant dies when its stress passes its endurance, of what its soil is like then" {
  var land = after_two_wet_seasons(), rng = random.new(1)
  plant = Plant { ..land.plants[0], age: 3, stress: 3 }
  cause = each(Cause.drowning, Cause.drought)
  if cause == :drought { set_wetness(edit land, 39) }
  expect land.advance(edit rng).deaths == [Death { plant, cause }] and land.plants.is_empty()
}

test "a season on suitable soil ends a plant's stress, and it grows in that season" {
  var land = after_two_wet_seasons(), rng = random.new(1)
  doubled = 2 * land.plants[0].height
  set_wetness(edit land, 60)
  land.advance(edit rng)
  expect land.plants is [plant] and plant.stress == 0 and plant.height == doubled
}

test "with no endurance, one season on the wrong soil kills, but a spell between seasons doesn't" {
  habits = Species {
    name: "tree",
    growth: 1_000,
    full_height: 20_000,
    full_crown_radius: 2_000,
    seeds_per_season: 0.0,
    seed_range: 0,
    lifespan: 300,
    shade_tolerance: 50,
    driest: 40,
    wettest: 60,
  }

  var land = bare(habits), rng = random.new(1)
  seedling = land.plant(0, spot, edit rng)
  for wetness in [0, 50] { set_wetness(edit land, wetness) }
  land.advance(edit rng)
  expect land.plants is [plant] and plant.stress == 0 and plant.height == 2 * seedling.height
  set_wetness(edit land, 0)
  expect land.advance(edit rng).deaths is [Death { cause: :drought, .. }]
}

test "a plant that's too old dies of that, even in a drought" {
  var land = bare(Species { ..tree, endurance: 0, lifespan: 1 }), rng = random.new(1)
  land.plant(0, spot, edit rng)
  set_wetness(edit land, 0)
  expect land.advance(edit rng).deaths is [Death { cause: :old_age, .. }]
}

test "plants on the wrong soil still cast shade and die of it, unless they drown first" {
  endurance = each(2, 0)
  var land = bare(Species { ..tree, endurance }), rng = random.new(1)
  land.plant(0, spot, edit rng)
  for _ in 0..5 { land.advance(edit rng) }
  land.plant(0, spot, edit rng)
  set_wetness(edit land, 100)
  deaths = land.advance(edit rng).deaths
  if endurance == 2 {
    expect deaths is [Death { cause: :shade, plant: Plant { id: 1, light: 25, .. } }]
    expect land.plants is [Plant { id: 0, stress: 1, .. }]
  } else {
    expect deaths.map(death => death.cause) == [:drowning, :drowning]
  }
}

test "a plant on the wrong soil drops no seed, and seeds again as soon as the soil suits it" {
  var land = bare(Species { ..tree, growth: 20_000, seeds_per_season: 100.0, seed_range: 15_000 })
  var rng = random.new(1)
  land.plant(0, spot, edit rng)
  set_wetness(edit land, 61)
  for _ in 0..2 { expect land.advance(edit rng).seedlings.is_empty() }
  set_wetness(edit land, 50)
  expect not land.advance(edit rng).seedlings.is_empty()
}

// It takes a few dozen small changes between seasons before the plants are looked up by place.
test "in a long run of small edits, each uproots just the plants on its cells" (seed: Int) {
  var rng = random.new(seed), felled = Report {}
  (columns, rows) = each((12, 8), (8, 12))
  ground = Ground(columns, 3, List.filled(columns * rows, Cell.soil(50)))
  var land = Landscape(ground, [Species { ..tree, lifespan: 3, shade_tolerance: 100 }])
  land.scatter(0, 150, edit rng)
  for _ in 0..200 {
    point = at(rng.below(ground.width()), rng.below(ground.depth()))
    area = Area.circle(point, rng.below(3))
    match rng.below(100) {
      0 => land.advance(edit rng)
      1..=5 => land.scatter(0, 10, edit rng)
      6..=15 => felled.deaths.append(land.clear(area).deaths)
      16..=20 => land.put_back(felled)
      21..=50 => land.change_ground(area, :soil(50))
      else => {
        before = land.plants
        deaths = land.change_ground(area, :forbid).deaths
        doomed = before.filter(plant => land.ground.cell_at(plant.position) == :forbidden)
        expect deaths == doomed.map(plant => Death { plant, cause: :uprooted })
        expect land.plants == before.filter(plant => not doomed.has(plant))
      }
    }
  }
}
