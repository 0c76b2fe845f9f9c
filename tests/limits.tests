// Overflow and ranges are guarded at run time, and not proved. So this tries the public calls with
// species and maps of any size that their types allow, and fails if one panics.
import random
import thicket { Area, Cell, Ground, GroundChange, Landscape, Point, Species }
import /samples { tree }

const longest = 500_000_000

type CellSize = Int where 1 <= it <= longest / 2

fn run_a_wood(habits: [Species], cell_size: CellSize, area: Area, change: GroundChange, seed: Int) {
  // Memory limits the number of seeds long before its type does.
  species = habits.map(each => Species { ..each, seeds_per_season: 1.5 })
  cells: List<Cell> = [:soil(habits[0].driest), :forbidden, :soil(50), :soil(habits[0].wettest)]
  var land = Landscape(Ground(2, cell_size, cells), species), rng = random.new(seed)
  land.plant(0, Point { x: 0, y: 0 }, edit rng)
  land.plant(0, Point { x: 2 * cell_size - 1, y: 2 * cell_size - 1 }, edit rng)
  for kind in 0..species.size { land.scatter(kind, 10, edit rng) }
  for _ in 0..4 { land.advance(edit rng) }
  standing = land.plants
  land.put_back(land.clear(area))
  expect land.plants == standing
  felled = land.clear(area)
  expect land.plants.all(plant => not area.has(plant.position))
  land.advance(edit rng)
  for kind in 0..species.size { land.scatter(kind, 10, edit rng) }
  land.change_ground(area, change)
  for _ in 0..2 { land.advance(edit rng) }
  land.put_back(felled)
  land.advance(edit rng)
}

test "any species can be grown on a map of any size" (
  first: Species,
  second: Species,
  cell_size: CellSize,
  area: Area,
  change: GroundChange,
  seed: Int,
) {
  run_a_wood([first, second], cell_size, area, change, seed)
}

test "so can a species with every habit at one end of its range" {
  habits = Species {
    name: "",
    growth: each(1, 1_000_000),
    full_height: each(1, 1_000_000),
    full_crown_radius: each(1, 1_000_000),
    seeds_per_season: 0.0,
    seed_range: each(0, longest),
    lifespan: each(1, Int.max_value()),
    shade_tolerance: each(0, 100),
  }

  far_corner = Point { x: 2 * longest, y: 2 * longest }
  run_a_wood([habits], each(1, longest / 2), :circle(far_corner, longest), :forbid, seed: 1)
}

test "the longest paths can change the ground under a species of any endurance" {
  habits = Species { ..tree(), endurance: each(0, Int.max_value()) }
  (low, high) = (-longest, 2 * longest)
  corners = [(low, low), (high, high), (low, high), (high, low)].map(((x, y)) => Point { x, y })
  change = each(GroundChange.forbid, :soil(0), :shift(-100), :shift(100))
  run_a_wood([habits], each(1, longest / 2), :path(corners, each(0, longest)), change, seed: 1)
}
