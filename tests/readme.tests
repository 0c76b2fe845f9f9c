import random
import thicket { Area, Ground, Landscape, Percent, Point, Species }

const birch = Species {
  name: "birch",
  growth: 1_000,
  full_height: 18_000,
  full_crown_radius: 3_500,
  seeds_per_season: 0.8,
  seed_range: 40_000,
  lifespan: 60,
  shade_tolerance: 30,
  driest: 20,
  wettest: 75,
}

test "the README's wood has mixed ages, and its clearing grows back young" {
  ground = Ground(2, 50_000, [:soil(60), :forbidden, :soil(30), :soil(95)])
  var land = Landscape(ground, [birch]), rng = random.new(1)
  land.scatter(species: 0, seed_count: 20, edit rng)
  for _ in 0..100 { land.advance(edit rng) }
  expect Set.of(land.plants.map(plant => plant.age / 10)).size == 6

  clearing = Area.circle(Point { x: 25_000, y: 25_000 }, 20_000)
  expect land.clear(clearing).deaths.size == 62 and land.count(0) == 194
  for _ in 0..20 { land.advance(edit rng) }

  regrowth = land.plants.filter(plant => clearing.has(plant.position))
  expect regrowth.size > 40 and regrowth.all(plant => plant.age < 20)
  expect land.plants.all(plant => plant.position.x < 50_000)
}

test "a user can check a number's range" {
  expect Percent.of(100) == 100 and Percent.of(101) is none
}

test "the README's road takes half of its map, and birch can outlast its flood" {
  endurance = each(1, 2)
  ground = Ground(2, 50_000, [:soil(60), :forbidden, :soil(30), :soil(95)])
  var land = Landscape(ground, [Species { ..birch, endurance }]), rng = random.new(1)
  land.scatter(species: 0, seed_count: 20, edit rng)
  for _ in 0..100 { land.advance(edit rng) }

  bends: List<Point> = [
    Point { x: 0, y: 10_000 },
    Point { x: 30_000, y: 20_000 },
    Point { x: 90_000, y: 20_000 },
  ]
  uprooted = land.change_ground(Area.path(bends, 2_000), :forbid).deaths
  expect uprooted.size > 100 and land.plants.all(plant => plant.position.y >= 50_000)

  hollow = Area.circle(Point { x: 25_000, y: 75_000 }, 10_000)
  land.change_ground(hollow, :shift(50))
  for _ in 0..2 { land.advance(edit rng) }
  land.change_ground(hollow, :shift(-50))
  land.advance(edit rng)
  expect land.plants.is_empty() == (endurance < 2) and land.plants.all(plant => plant.stress == 0)
}

test "the README's clearing is put back among what has grown up since" {
  ground = Ground(2, 50_000, [:soil(60), :forbidden, :soil(30), :soil(95)])
  var land = Landscape(ground, [birch]), rng = random.new(1)
  land.scatter(species: 0, seed_count: 20, edit rng)
  for _ in 0..100 { land.advance(edit rng) }

  felled = land.clear(Area.circle(Point { x: 25_000, y: 25_000 }, 20_000))
  for _ in 0..3 { land.advance(edit rng) }

  standing = land.count(0)
  returned = land.put_back(felled).seedlings
  expect returned == felled.deaths.map(death => death.plant) and land.count(0) == standing + 62
}
