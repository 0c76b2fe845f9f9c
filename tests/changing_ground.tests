// The owner's cases for paths, changes to the ground and plants on the wrong soil.
import random
import thicket { Area, Cell, Death, Ground, Landscape, Point, Species }

const tree = Species {
  name: "tree",
  growth: 1_000,
  full_height: 20_000,
  full_crown_radius: 2_000,
  seeds_per_season: 0.0,
  seed_range: 0,
  lifespan: 300,
  shade_tolerance: 50,
  driest: 40,
  wettest: 60,
}

fn bare(habits: Species = tree) -> Landscape {
  Landscape(Ground(3, 10_000, List.filled(9, Cell.soil(50))), [habits])
}

fn at(x: Int, y: Int) -> Point { Point { x, y } }

// Lists the map's cells, row by row.
fn cells_of(land: Landscape) -> List<Cell> {
  List.filled_by(9, index => {
    land.ground.cell_at(at(index % 3 * 10_000, index / 3 * 10_000)) else panic("it's on the map")
  })
}

test "clearing a path takes the plants on its edge, and leaves the map as it was" {
  var land = bare(), rng = random.new(1)
  inside = [at(3_400, 3_800), at(8_800, 6_600)].map(point => land.plant(0, point, edit rng))
  outside = [at(3_400, 3_801), at(8_801, 6_600)].map(point => land.plant(0, point, edit rng))
  report = land.clear(Area.path([at(0, 0), at(8_000, 6_000)], 1_000))
  expect report.deaths == inside.map(plant => Death { plant, cause: :cleared })
  expect land.plants == outside and cells_of(land) == cells_of(bare())
}

test "clearing a path of 500 km is exact to the millimeter" {
  var land = Landscape(Ground(1, 500_000_000, [:soil(50)]), [tree]), rng = random.new(1)
  inside = land.plant(0, at(199_999_400, 150_000_800), edit rng)
  outside = land.plant(0, at(199_999_400, 150_000_801), edit rng)
  report = land.clear(Area.path([at(0, 0), at(400_000_000, 300_000_000)], 1_000))
  expect report.deaths == [Death { plant: inside, cause: :cleared }] and land.plants == [outside]
}
