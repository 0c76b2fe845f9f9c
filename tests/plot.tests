// A small plot and one species, for the tests of the public calls that can be followed by hand.
import random
import thicket { Area, Cell, Ground, Landscape, Point, Species }

// It's tall and narrow, and drops no seeds. Its endurance is left to the default.
pub const poplar = Species {
  name: "poplar",
  growth: 1_000,
  full_height: 20_000,
  full_crown_radius: 2_000,
  seeds_per_season: 0.0,
  seed_range: 0,
  lifespan: 300,
  shade_tolerance: 50,
  driest: 40,
  wettest: 60,
}

pub const hardy_poplar = Species { ..poplar, endurance: 2 }

pub const middle = Point { x: 15_000, y: 15_000 }
pub const everywhere = Area.circle(middle, 30_000)

// Three by three cells of 10 m, all of them soil that suits a poplar.
pub fn bare(habits: Species = poplar) -> Landscape {
  Landscape(Ground(3, 10_000, List.filled(9, Cell.soil(50))), [habits])
}

pub fn at(x: Int, y: Int) -> Point { Point { x, y } }

pub fn run(edit land: Landscape, seasons: Int, edit rng: random.Rng) {
  for _ in 0..seasons { land.advance(edit rng) }
}

// Lists the plot's cells, row by row.
pub fn cells_of(land: Landscape) -> List<Cell> {
  List.filled_by(9, index => {
    land.ground.cell_at(at(index % 3 * 10_000, index / 3 * 10_000)) else panic("it's on the map")
  })
}
