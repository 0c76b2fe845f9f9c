// Checks that putting back 20,000 plants in a wood of 100,000 takes less time than a season. No
// claim says that, since inserting the plants one at a time gets the same answers.
import random
import thicket { Area, Ground, Landscape, Point, Species }

const width = 1_500_000

// It drops no seed and its crowns hardly meet, so its seasons are quick ones.
const tree = Species {
  name: "tree",
  growth: 1_000,
  full_height: 20_000,
  full_crown_radius: 2_000,
  seeds_per_season: 0.0,
  seed_range: 0,
  lifespan: 60,
  shade_tolerance: 100,
}

fn time_of(call: fn()) -> Duration {
  start = Clock.monotonic()
  call()
  Clock.monotonic() - start
}

// The two are timed together, and up to three times, since the machine may be busy for a while.
fn is_quick(is_shuffled: Bool) -> Bool {
  for _ in 0..3 {
    var land = Landscape(Ground(1, width, [:soil(50)]), [tree]), rng = random.new(1)
    land.scatter(0, 100_000, edit rng)
    before = land.plants
    var felled = land.clear(Area.rectangle(Point { x: 0, y: 0 }, Point { x: 305_000, y: width }))
    if felled.deaths.size < 20_000 { panic("too few plants were felled") }
    if is_shuffled { rng.shuffle(edit felled.deaths) }

    taken = time_of(() => { land.put_back(felled) })
    if land.plants != before { panic("the wood isn't as it was") }

    season = time_of(() => { land.advance(edit rng) })
    if taken < season { return true }
    Console.print("Putting back took {taken.ms()} ms, against a season's {season.ms()}")
  }

  false
}

fn main() -> u8 {
  if is_quick(is_shuffled: false) and is_quick(is_shuffled: true) { 0 } else { 1 }
}
