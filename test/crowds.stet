// Checks that a season's time depends on how many plants there are, and not on how they're crowded.
// No claim says that, since a search that compares every pair gets the same answers.
import random
import thicket { Ground, Landscape, Point, Species }
import ./common { Timing, is_quick, time_of }

// Comparing each crown with all that it overlaps is tens or hundreds of times as slow as the wood.
const greatest_slowdown = 6

// Plants of one species, at random in a square.
data Stand {
  count: Int,
  height: Int,
  crown_radius: Int,
  corner: Point = Point { x: 0, y: 0 },
  width: Int,
}

const open_wood = Stand { count: 100_000, height: 20_000, crown_radius: 4_000, width: 1_500_000 }

const seedbed = Stand { count: 100_000, height: 2_000, crown_radius: 400, width: 2_000 }
const reeds = Stand { count: 90_000, height: 2_000, crown_radius: 10, width: 20_000 }
const creepers = Stand { count: 10_000, height: 200, crown_radius: 3_000, width: 20_000 }

// Seed with no range falls on one spot, which leaves only the crowns' sizes to tell them apart.
const heap = Stand {
  count: 90_000,
  height: 12,
  crown_radius: 800,
  corner: Point { x: 90, y: 840 },
  width: 1,
}

const tuft = Stand {
  count: 10_000,
  height: 1_800,
  crown_radius: 25,
  corner: Point { x: 40, y: 170 },
  width: 120,
}

// Returns a length that's as likely to be a few millimeters as a few meters.
fn any_scale(greatest: Int, edit rng: random.Rng) -> Int {
  F64(greatest).pow(rng.float()).to_int_clamped(1, greatest)
}

// Shares the wood's number of plants among two to four stands, which are near enough to meet.
fn random_stands(edit rng: random.Rng) -> List<Stand> {
  shares = List.filled_by(rng.between(2, 4), _ => any_scale(30, edit rng))
  shares.map(share => Stand {
    count: open_wood.count * share / shares.sum(),
    height: any_scale(30_000, edit rng),
    crown_radius: any_scale(10_000, edit rng),
    corner: Point { x: any_scale(10_000, edit rng), y: any_scale(10_000, edit rng) },
    width: any_scale(50_000, edit rng),
  })
}

fn planted(stands: [Stand], edit rng: random.Rng) -> Landscape {
  species = stands.map(stand => Species {
    name: "any",
    growth: stand.height,
    full_height: stand.height,
    full_crown_radius: stand.crown_radius,
    seeds_per_season: 0.0,
    seed_range: 0,
    lifespan: 60,
    shade_tolerance: 100,
  })

  var land = Landscape(Ground(1, open_wood.width, [:soil(50)]), species)
  for kind, stand in stands {
    for _ in 0..stand.count {
      x = stand.corner.x + rng.below(stand.width)
      y = stand.corner.y + rng.below(stand.width)
      land.plant(kind, Point { x, y }, edit rng)
    }
  }

  land
}

fn season_time(stands: [Stand]) -> Duration {
  var rng = random.new(1)
  var land = planted(stands, edit rng)
  time_of(() => { land.advance(edit rng) })
}

// The open wood has as many plants.
fn against_the_open_wood(stands: [Stand]) -> Timing {
  usual = season_time([open_wood])
  Timing { taken: season_time(stands), allowed: usual * greatest_slowdown }
}

fn main() -> u8 {
  var landscapes: List<List<Stand>> = [[seedbed], [reeds, creepers], [heap, tuft]]
  var rng = random.new(1)
  for _ in 0..60 { landscapes.push(random_stands(edit rng)) }
  results =
    landscapes.map(stands => is_quick("A season of {stands}", () => against_the_open_wood(stands)))
  if results.has(false) { 1 } else { 0 }
}
