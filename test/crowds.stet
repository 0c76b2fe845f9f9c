// Checks that a season's time depends on how many plants there are, and not on how they're crowded.
// No claim says that, since a search that compares every pair gets the same answers.
//
// Each landscape is timed against an open wood with as many plants, so the speed of the machine
// doesn't matter.
import random
import thicket { Ground, Landscape, Point, Species }

// Comparing each crown with all that it overlaps is tens or hundreds of times as slow as the wood.
const greatest_slowdown = 6

// Plants of one species, at random in a square.
data Stand {
  count: Int,
  height: Int,
  crown_radius: Int,
  corner: Point = Point { x: 0, y: 0 },
  width: Int,
}

const open_wood = Stand { count: 100_000, height: 20_000, crown_radius: 4_000, width: 1_500_000 }

const seedbed = Stand { count: 100_000, height: 2_000, crown_radius: 400, width: 2_000 }
const reeds = Stand { count: 90_000, height: 2_000, crown_radius: 10, width: 20_000 }
const creepers = Stand { count: 10_000, height: 200, crown_radius: 3_000, width: 20_000 }

fn planted(stands: [Stand], edit rng: random.Rng) -> Landscape {
  species = stands.map(stand => Species {
    name: "any",
    growth: stand.height,
    full_height: stand.height,
    full_crown_radius: stand.crown_radius,
    seeds_per_season: 0.0,
    seed_range: 0,
    lifespan: 60,
    shade_tolerance: 100,
  })

  var land = Landscape(Ground(1, open_wood.width, [:soil(50)]), species)
  for kind, stand in stands {
    for _ in 0..stand.count {
      x = stand.corner.x + rng.below(stand.width)
      y = stand.corner.y + rng.below(stand.width)
      land.plant(kind, Point { x, y }, edit rng)
    }
  }

  land
}

fn season_time(stands: [Stand]) -> Duration {
  var rng = random.new(1)
  var land = planted(stands, edit rng)
  start = Clock.monotonic()
  land.advance(edit rng)
  Clock.monotonic() - start
}

// The two are timed together, and up to three times, since the machine may be busy for a while.
fn is_quick(stands: [Stand]) -> Bool {
  for _ in 0..3 {
    (usual, taken) = (season_time([open_wood]), season_time(stands))
    if taken <= usual * greatest_slowdown { return true }
    Console.print("A season took {taken.ms()} ms, against the wood's {usual.ms()}, for {stands}")
  }

  false
}

fn main() -> u8 {
  landscapes: List<List<Stand>> = [[seedbed], [reeds, creepers]]
  if landscapes.count(stands => not is_quick(stands)) > 0 { 1 } else { 0 }
}
