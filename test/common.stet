// What the scripts in this folder share. It has no main, so it isn't run itself.
//
// A script times a call against other work on the same machine, so that the speed of the machine
// doesn't matter.
import thicket { Species }

// It's full-grown as a seedling, so even a wood's first season has all of its shade and seed.
pub const instant_tree = Species {
  name: "instant tree",
  growth: 20_000,
  full_height: 20_000,
  full_crown_radius: 4_000,
  seeds_per_season: 0.5,
  seed_range: 30_000,
  lifespan: 60,
  shade_tolerance: 80,
}

pub data Timing { taken: Duration, allowed: Duration }

pub fn time_of(call: fn()) -> Duration {
  start = Clock.monotonic()
  call()
  Clock.monotonic() - start
}

// It measures up to three times, since the machine may be busy for a while.
pub fn is_quick<E>(name: Str, measure: fn() -> Timing fails E) -> Bool {
  for _ in 0..3 {
    Timing { taken, allowed } = measure()
    Console.print("{name} took {taken.ms()} ms, of {allowed.ms()} allowed")
    if taken < allowed { return true }
  }

  false
}
