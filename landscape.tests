import ./samples { meadow, strips, tree }

const middle = Point { x: 50_000, y: 50_000 }

test "a seedling can be planted at either end of its range of wetness" {
  var land = Landscape(strips(), [tree(), tree()]), rng = random.new(1)
  first = land.plant(1, Point { x: 10_000, y: 0 }, edit rng)
  second = land.plant(1, Point { x: 39_999, y: 9_999 }, edit rng)
  expect land.plants == [first, second] and first.id != second.id
  expect land.count(0) == 0 and land.count(1) == 2
}

test "planting on bad ground says why, and plants nothing" {
  var land = Landscape(strips(), [tree()]), rng = random.new(1)
  expect land.plant(0, Point { x: 9_999, y: 0 }, edit rng) fails :too_dry
  expect land.plant(0, Point { x: 20_000, y: 0 }, edit rng) fails :forbidden
  expect land.plant(0, Point { x: 40_000, y: 0 }, edit rng) fails :too_wet
  expect land.plant(0, Point { x: 10_000, y: -1 }, edit rng) fails :off_map
  expect land.plants.is_empty()
}

test "a species that isn't in the list has a count of 0" {
  var land = Landscape(meadow(), [tree()]), rng = random.new(1)
  report = land.scatter(0, 10, edit rng)
  expect land.count(1) == 0 and report.seedling_count(1) == 0 and report.death_count(1) == 0
}

test "planting by hand gives every vigor and lifespan" {
  var land = Landscape(meadow(), [tree()]), rng = random.new(1)
  for _ in 0..1_000 { land.plant(0, middle, edit rng) }
  expect Set.of(land.plants.map(plant => plant.vigor)).size == 26
  expect Set.of(land.plants.map(plant => plant.lifespan)).size == 21
}

test "ids aren't given again after their plants have died" {
  var land = Landscape(meadow(), [tree()]), rng = random.new(1), last_id = -1
  for _ in 0..3 {
    for seedling in land.scatter(0, 100, edit rng).seedlings + [land.plant(0, middle, edit rng)] {
      expect seedling.id > last_id
      last_id = seedling.id
    }

    land.clear(:circle(middle, 100_000))
    expect land.plants.is_empty()
  }
}

test "ids go on rising in a landscape that has given out very many" {
  next_id = each(999_999, (1 << 31) - 1, (1 << 53) - 1)
  var land = Landscape { ..Landscape(meadow(), [tree()]), next_id }, rng = random.new(1)
  land.scatter(0, 2, edit rng)
  land.plant(0, middle, edit rng)
  expect land.plants.map(plant => plant.id - next_id) == [0, 1, 2]
}

test "a lone plant grows to its full size, and dies at the end of its lifespan" {
  var land = Landscape(meadow(), [tree()]), rng = random.new(each(0..10))
  seedling = land.plant(0, middle, edit rng)
  for age in 1..seedling.lifespan {
    expect land.advance(edit rng).deaths.is_empty()
    height = min(age + 1, 10) * 10 * seedling.vigor
    expect land.plants == [Plant { ..seedling, age, height, crown_radius: height * 4 / 10 }]
  }

  expect land.advance(edit rng).deaths is [Death { cause: :old_age, .. }]
  expect land.plants.is_empty()
}

// Returns a landscape with a full-grown tree, and under it a seedling of this tolerance.
fn seedling_under_a_tree(shade_tolerance: Int) -> Landscape {
  var land = Landscape(meadow(), [tree(), Species { ..tree(), shade_tolerance }])
  var rng = random.new(1)
  land.plant(0, middle, edit rng)
  for _ in 0..10 { land.advance(edit rng) }
  land.plant(1, middle, edit rng)
  land
}

test "a seedling dies of more shade than it tolerates" {
  var land = seedling_under_a_tree(74), rng = random.new(1)
  report = land.advance(edit rng)
  expect report.deaths is [Death { cause: :shade, plant: Plant { species: 1, light: 25, .. } }]
  expect report.death_count(0) == 0 and report.death_count(1) == 1
  expect land.plants.map(plant => plant.light) == [100]
}

test "a seedling that just tolerates the shade lives, and grows at a quarter of its pace" {
  var land = seedling_under_a_tree(75), rng = random.new(1)
  land.advance(edit rng)
  before = land.plants[1]
  land.advance(edit rng)
  expect land.plants.map(plant => plant.light) == [100, 25]
  expect land.plants[1].height - before.height == (10 * before.vigor).ceil_div(4)
}

test "the taller of two keeps all of its light, at any size" {
  full_height = each(100, 45_000, 700_000)
  short = Species { ..tree(), growth: full_height, full_height, shade_tolerance: 100 }
  tall = Species { ..short, growth: full_height * 14 / 10, full_height: full_height * 14 / 10 }
  var land = Landscape(meadow(), [short, Species { ..tall, full_crown_radius: 6_000 }])
  var rng = random.new(each(0..5))
  for species in [0, 1] { land.plant(species, middle, edit rng) }
  land.advance(edit rng)
  expect land.plants.map(plant => plant.light) == [25, 100]
}

test "scattered seeds take root only where the ground suits them" {
  var land = Landscape(strips(), [tree(), tree()]), rng = random.new(1)
  report = land.scatter(1, 1_000, edit rng)
  expect land.plants == report.seedlings and report.seedling_count(0) == 0

  // Two of the five strips suit it.
  expect 350 < report.seedling_count(1) < 450
  expect Set.of(land.plants.map(plant => plant.position.x / 10_000)) == Set.of([1, 3])
}

test "seed crosses forbidden ground if its range is long enough" {
  (seed_range, strips_reached) = each((10_000, 1), (30_000, 2))
  habits = Species { ..tree(), seeds_per_season: 10.0, seed_range }
  var land = Landscape(strips(), [habits]), rng = random.new(1)
  land.plant(0, Point { x: 15_000, y: 5_000 }, edit rng)
  for _ in 0..100 { land.advance(edit rng) }
  expect Set.of(land.plants.map(plant => plant.position.x / 10_000)).size == strips_reached
}

test "a seed that falls in deep shade counts as both a seedling and a death" {
  var land = Landscape(meadow(), [Species { ..tree(), seeds_per_season: 3.0 }]), rng = random.new(1)
  land.plant(0, middle, edit rng)
  for _ in 0..10 { land.advance(edit rng) }
  report = land.advance(edit rng)
  expect report.seedling_count(0) == 3 and report.death_count(0) == 3 and land.count(0) == 1
}

test "an annual seeds before it dies" {
  annual = Species {
    ..tree(),
    growth: 10_000,
    lifespan: 1,
    seeds_per_season: 1.0,
    seed_range: 40_000,
  }

  var land = Landscape(meadow(), [Species { ..annual, shade_tolerance: 100 }]), rng = random.new(1)
  land.plant(0, middle, edit rng)
  expect land.advance(edit rng).deaths is [Death { cause: :old_age, .. }]
  expect land.plants is [Plant { id: 1, age: 0, .. }]
}

test "clearing goes by the stem, and spares a crown that only hangs over the area" {
  var land = Landscape(meadow(), [tree()]), rng = random.new(1)
  inside = land.plant(0, Point { x: 55_000, y: 50_000 }, edit rng)
  outside = land.plant(0, Point { x: 55_001, y: 50_000 }, edit rng)
  expect land.clear(:circle(middle, 5_000)).deaths == [Death { plant: inside, cause: :cleared }]
  expect land.plants == [outside]
  expect land.clear(:circle(middle, 5_000)).deaths.is_empty()
}

test "felling a tree gives its light to the sapling under it" {
  var land = Landscape(meadow(), [Species { ..tree(), shade_tolerance: 80 }]), rng = random.new(1)
  land.plant(0, middle, edit rng)
  for _ in 0..10 { land.advance(edit rng) }
  land.plant(0, Point { x: 51_000, y: 50_000 }, edit rng)
  land.advance(edit rng)
  expect land.plants.map(plant => plant.light) == [100, 25]
  land.clear(:circle(middle, 0))
  land.advance(edit rng)
  expect land.plants.map(plant => plant.light) == [100]
}
