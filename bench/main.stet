// Times each call on a wood of a given width, such as `bench 3000` for 3 km on each side.
import random
import thicket { Area, Ground, Landscape, Point, Species }

const tree = Species {
  name: "tree",
  growth: 1_000,
  full_height: 20_000,
  full_crown_radius: 4_000,
  seeds_per_season: 0.5,
  seed_range: 30_000,
  lifespan: 60,
  shade_tolerance: 80,
}

fn timed(what: Str, call: fn() -> Size) {
  start = Clock.monotonic()
  plants = call()
  Console.print("{what} took {(Clock.monotonic() - start).ms()} ms, and left {plants} plants")
}

fn main() -> u8 {
  meters = Env.args().first()?.to_int() else 0
  if meters is not 1..=100_000 {
    Log.line("usage: bench METERS, from 1 to 100000")
    return 2
  }

  width = meters * 1_000
  var land = Landscape(Ground(1, width, [:soil(50)]), [tree]), rng = random.new(1)
  timed("Scattering", () => {
    land.scatter(0, meters * meters / 50, edit rng)
    land.plants.size
  })

  for _ in 0..30 { land.advance(edit rng) }
  timed("Season 31", () => {
    land.advance(edit rng)
    land.plants.size
  })

  timed("Clearing", () => {
    land.clear(Area.circle(Point { x: 0, y: 0 }, width / 2))
    land.plants.size
  })

  0
}
