// Runs the README's examples one after another, on one wood, and checks what it says of them.
import random
import thicket { Area, Ground, Landscape, Percent, Point, Species }

const birch = Species {
  name: "birch",
  growth: 1_000,
  full_height: 18_000,
  full_crown_radius: 3_500,
  seeds_per_season: 0.8,
  seed_range: 40_000,
  lifespan: 60,
  shade_tolerance: 30,
  driest: 20,
  wettest: 75,
  endurance: 2,
}

const clearing = Area.circle(Point { x: 25_000, y: 25_000 }, 20_000)

fn grow_the_wood(habits: Species, edit rng: random.Rng) -> Landscape {
  ground = Ground(2, 50_000, [:soil(60), :forbidden, :soil(30), :soil(95)])
  var land = Landscape(ground, [habits])
  land.scatter(species: 0, seed_count: 20, edit rng)
  for _ in 0..100 { land.advance(edit rng) }
  expect Set.of(land.plants.map(plant => plant.age / 10)).size == 6
  land
}

fn check_that_a_clearing_grows_back_young(edit land: Landscape, edit rng: random.Rng) {
  expect land.clear(clearing).deaths.size == 62 and land.count(0) == 194
  for _ in 0..20 { land.advance(edit rng) }

  regrowth = land.plants.filter(plant => clearing.has(plant.position))
  expect regrowth.size > 40 and regrowth.all(plant => plant.age < 20)
  expect land.plants.all(plant => plant.position.x < 50_000)
  expect land.plants.first_items(3)
      .map(plant => (plant.position.x, plant.position.y, plant.height, plant.age))
    == [(574, 47_176, 15_840, 55), (28_639, 56_449, 14_760, 52), (49_792, 74_483, 17_820, 51)]
}

fn check_that_a_clearing_is_put_back(edit land: Landscape, edit rng: random.Rng) {
  felled = land.clear(clearing)
  for _ in 0..3 { land.advance(edit rng) }

  standing = land.count(0)
  returned = land.put_back(felled).seedlings
  expect returned == felled.deaths.map(death => death.plant) and land.count(0) == standing + 66
}

fn check_that_the_road_takes_half_of_the_map(edit land: Landscape) {
  bends: List<Point> = [
    Point { x: 0, y: 10_000 },
    Point { x: 30_000, y: 20_000 },
    Point { x: 90_000, y: 20_000 },
  ]
  uprooted = land.change_ground(Area.path(bends, 2_000), :forbid).deaths
  expect uprooted.size == 160 and land.count(0) == 121
  expect land.plants.all(plant => plant.position.y >= 50_000)
}

fn flood_for_two_seasons(edit land: Landscape, edit rng: random.Rng) {
  hollow = Area.circle(Point { x: 25_000, y: 75_000 }, 10_000)
  land.change_ground(hollow, :shift(50))
  for _ in 0..2 { land.advance(edit rng) }
  land.change_ground(hollow, :shift(-50))
  land.advance(edit rng)
}

test "the README's examples do what it says, and birch only just outlasts the flood" {
  (habits, survivors) = each((birch, 120), (Species { ..birch, endurance: 1 }, 0))
  var rng = random.new(1), land = grow_the_wood(habits, edit rng)
  check_that_a_clearing_grows_back_young(edit land, edit rng)
  check_that_a_clearing_is_put_back(edit land, edit rng)
  check_that_the_road_takes_half_of_the_map(edit land)
  flood_for_two_seasons(edit land, edit rng)
  expect land.count(0) == survivors and land.plants.all(plant => plant.stress == 0)
}

test "a user can check a number's range" {
  expect Percent.of(100) == 100 and Percent.of(101) is none
}
