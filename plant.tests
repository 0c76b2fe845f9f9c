import ./samples { meadow, strips, tree }

const origin = Point { x: 0, y: 0 }

test "seedlings vary in vigor and lifespan, over the whole of each range" {
  var rng = random.new(1)
  seedlings = List.filled_by(1_000, id => sprout(id, 0, tree(), origin, edit rng))
  heights = seedlings.map(plant => plant.height)
  lifespans = seedlings.map(plant => plant.lifespan)
  expect heights.min() == 750 and heights.max() == 1_000
  expect lifespans.min() == 40 and lifespans.max() == 60
  expect seedlings.all(plant => plant.crown_radius * 10 == plant.height * 4)
}

test "lifespans fill the last third of the species', however short or long that is" {
  var rng = random.new(1)
  third = each(1, 1_000, 1 << 60)
  habits = Species { ..tree(), lifespan: 3 * third }
  lifespans = List.filled_by(1_000, id => sprout(id, 0, habits, origin, edit rng).lifespan)
  expect lifespans.min() is some(shortest) and 0 <= shortest - 2 * third <= third / 100
  expect lifespans.max() is some(longest) and 0 <= 3 * third - longest <= third / 100
}

test "a seedling is never larger than its species" (habits: Species, seed: u8) {
  var rng = random.new(seed)
  seedling = sprout(0, 0, habits, origin, edit rng)
  expect seedling.height <= habits.full_height
  expect seedling.crown_radius <= habits.full_crown_radius
}

test "a plant never shrinks or outgrows its species" (
  habits: Species,
  lights: List<Percent>,
  seed: u8,
) {
  var rng = random.new(seed)
  var plant = sprout(0, 0, habits, origin, edit rng)
  for light in lights {
    next = Plant { ..plant, light }.grown(habits)
    expect plant.height <= next.height <= habits.full_height
    expect plant.crown_radius <= next.crown_radius <= habits.full_crown_radius
    plant = next
  }
}

test "a plant that's both too old and too shaded dies of old age" {
  var rng = random.new(1)
  plant = sprout(0, 0, tree(), origin, edit rng)
  expect Plant { ..plant, age: plant.lifespan, light: 0 }.fate(tree(), meadow()) == :old_age
}

test "old age comes before the wrong soil, and the wrong soil before shade" {
  var rng = random.new(1)
  (x, cause) = each((0, Cause.drought), (40_000, Cause.drowning))
  plant = Plant { ..sprout(0, 0, tree(), Point { x, y: 0 }, edit rng), light: 0, stress: 1 }
  expect Plant { ..plant, age: plant.lifespan }.fate(tree(), strips()) == :old_age
  expect plant.fate(tree(), strips()) == cause
  expect plant.fate(Species { ..tree(), endurance: 1 }, strips()) == :shade
}
