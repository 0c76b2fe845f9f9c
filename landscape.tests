import ./samples { strips, tree }

test "a seedling can be planted at either end of its range of wetness" {
  var land = Landscape(strips(), [tree(), tree()]), rng = random.new(1)
  first = land.plant(1, Point { x: 10_000, y: 0 }, edit rng)
  second = land.plant(1, Point { x: 39_999, y: 9_999 }, edit rng)
  expect land.plants == [first, second] and first.id != second.id
  expect land.count(0) == 0 and land.count(1) == 2
}

test "planting on bad ground says why, and plants nothing" {
  var land = Landscape(strips(), [tree()]), rng = random.new(1)
  expect land.plant(0, Point { x: 9_999, y: 0 }, edit rng) fails :too_dry
  expect land.plant(0, Point { x: 20_000, y: 0 }, edit rng) fails :forbidden
  expect land.plant(0, Point { x: 40_000, y: 0 }, edit rng) fails :too_wet
  expect land.plant(0, Point { x: 10_000, y: -1 }, edit rng) fails :off_map
  expect land.plants.is_empty()
}
