// Three woods, whose every plant in every season was recorded as one number. A change to how plants
// grow, or to the order in which random numbers are drawn, shows here.
import random
import thicket { Area, Cell, Ground, Landscape, Plant, Point, Species }

const willow = Species {
  name: "willow",
  growth: 1_500,
  full_height: 9_000,
  full_crown_radius: 3_000,
  seeds_per_season: 1.3,
  seed_range: 25_000,
  lifespan: 20,
  shade_tolerance: 40,
  driest: 45,
}

const holly = Species { ..willow, growth: 600, shade_tolerance: 85, driest: 10, wettest: 60 }

fn mix_in(edit digest: Int, plant: Plant) {
  place = [plant.id, plant.species, plant.position.x, plant.position.y]
  life = [plant.height, plant.crown_radius, plant.age, plant.light, plant.vigor, plant.lifespan]
  for number in place[..] + life { digest = (digest * 1_000_003 + number) % 1_000_000_007 }
}

// Returns a digest of every plant in every season and of the next random number after them.
fn history(seed: Int) -> Int {
  var rng = random.new(seed), digest = 0
  cells = List.filled_by(36, at => if at % 7 == 3 { Cell.forbidden } else { :soil(rng.below(101)) })
  var land = Landscape(Ground(6, 10_000, cells), [willow, holly])
  for species in 0..2 { land.scatter(species, 30, edit rng) }
  for season in 0..50 {
    if season == 30 {
      land.clear(Area.circle(Point { x: 20_000, y: 30_000 }, 15_000))
    }

    for death in land.advance(edit rng).deaths { mix_in(edit digest, death.plant) }
    for plant in land.plants { mix_in(edit digest, plant) }
  }

  digest + rng.below(1_000_000)
}

test history {
  1 => 330_849_290
  2 => 910_064_844
  3 => 110_112_617
}
