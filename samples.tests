// Species and maps that several files of tests use.
import ./ground { Cell, Ground }
import ./species { Species }

// It drops no seeds, so that a test has only the plants that it plants.
pub fn tree() -> Species {
  Species {
    name: "tree",
    growth: 1_000,
    full_height: 10_000,
    full_crown_radius: 4_000,
    seeds_per_season: 0.0,
    seed_range: 0,
    lifespan: 60,
    shade_tolerance: 50,
    driest: 30,
    wettest: 70,
  }
}

// A square of good soil, 100 m on each side.
pub fn meadow() -> Ground { Ground.new(1, 100_000, [:soil(50)]) }

// Five cells of 10 m along x. For a tree, they're too dry, just wet enough, forbidden, just dry
// enough and too wet.
pub fn strips() -> Ground {
  cells: List<Cell> = [:soil(29), :soil(30), :forbidden, :soil(70), :soil(71)]
  Ground.new(5, 10_000, cells)
}
