// Checks that putting back 20,000 plants in a wood of 100,000 takes less time than a season, and
// that plants that are away don't slow a season. No claim says that, since slow code gets the same
// answers.
import random
import thicket { Area, Ground, Landscape, Point, Species }
import ./common { Timing, is_quick, time_of }

const width = 1_500_000

// It drops no seed and its crowns hardly meet, so its seasons are quick ones.
const sapling = Species {
  name: "sapling",
  growth: 1_000,
  full_height: 20_000,
  full_crown_radius: 2_000,
  seeds_per_season: 0.0,
  seed_range: 0,
  lifespan: 60,
  shade_tolerance: 100,
}

fn bare() -> Landscape { Landscape(Ground(1, width, [:soil(50)]), [sapling]) }

fn put_back_a_fifth(is_shuffled: Bool) -> Timing {
  var land = bare(), rng = random.new(1)
  land.scatter(0, 100_000, edit rng)
  before = land.plants
  var felled = land.clear(Area.rectangle(Point { x: 0, y: 0 }, Point { x: 305_000, y: width }))
  if felled.deaths.size < 20_000 { panic("too few plants were felled") }
  if is_shuffled { rng.shuffle(edit felled.deaths) }

  taken = time_of(() => { land.put_back(felled) })
  if land.plants != before { panic("the wood isn't as it was") }
  Timing { taken, allowed: time_of(() => { land.advance(edit rng) }) }
}

fn seasons_with_a_million_away() -> Timing {
  var cleared = bare(), rng = random.new(1)
  cleared.scatter(0, 1_000_000, edit rng)
  cleared.clear(Area.circle(Point { x: 0, y: 0 }, 2 * width))
  usual = time_of_seasons(bare())
  Timing { taken: time_of_seasons(cleared), allowed: usual * 2 }
}

// The wood is small, so that even one pass over the million that are away would show.
fn time_of_seasons(take land: Landscape) -> Duration {
  var rng = random.new(1)
  land.scatter(0, 500, edit rng)
  time_of(() => {
    for _ in 0..40 { land.advance(edit rng) }
  })
}

fn main() -> u8 {
  results = [
    is_quick("Putting back in order", () => put_back_a_fifth(is_shuffled: false)),
    is_quick("Putting back shuffled", () => put_back_a_fifth(is_shuffled: true)),
    is_quick("Seasons after a clearing", seasons_with_a_million_away),
  ]

  if results.has(false) { 1 } else { 0 }
}
