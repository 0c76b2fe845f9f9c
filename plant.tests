import ./samples { tree }

const origin = Point { x: 0, y: 0 }

test "seedlings vary in vigor and lifespan, over the whole of each range" {
  var rng = random.new(1)
  seedlings = List.filled_by(1_000, id => sprout(id, 0, tree(), origin, edit rng))
  heights = seedlings.map(plant => plant.height)
  lifespans = seedlings.map(plant => plant.lifespan)
  expect heights.min() == 750 and heights.max() == 1_000
  expect lifespans.min() == 40 and lifespans.max() == 60
  expect seedlings.all(plant => plant.crown_radius * 10 == plant.height * 4)
}

test "a seedling is never larger than its species" (habits: Species, seed: u8) {
  var rng = random.new(seed)
  seedling = sprout(0, 0, habits, origin, edit rng)
  expect seedling.height <= habits.full_height
  expect seedling.crown_radius <= habits.full_crown_radius
}
