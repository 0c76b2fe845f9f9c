// How plants fare on soil that has become too dry or too wet for them.
import random
import thicket { Area, Cause, Death, Landscape, Percent, Plant, Species }
import ./plot { at, bare, hardy_poplar, middle, poplar }

// Makes the cell in the middle soil of this wetness, which kills nothing by itself.
fn set_wetness(edit land: Landscape, wetness: Percent) {
  before = land.plants
  expect land.change_ground(Area.circle(middle, 0), :soil(wetness)).deaths.is_empty()
  expect land.plants == before
}

// Returns a landscape whose one plant has stood for two seasons on soil that's too wet.
fn after_two_wet_seasons() -> Landscape {
  var land = bare(hardy_poplar), rng = random.new(1)
  seedling = land.plant(0, middle, edit rng)
  set_wetness(edit land, 61)
  expect land.plant(0, at(15_001, 15_000), edit rng) fails :too_wet
  for _ in 0..2 { land.advance(edit rng) }
  expect seedling.stress == 0 and land.plants == [Plant { ..seedling, age: 2, stress: 2 }]
  land
}

test "a plant dies when its stress passes its endurance, of what its soil is like then" {
  var land = after_two_wet_seasons(), rng = random.new(1)
  plant = Plant { ..land.plants[0], age: 3, stress: 3 }
  cause = each(Cause.drowning, Cause.drought)
  if cause == :drought { set_wetness(edit land, 39) }
  expect land.advance(edit rng).deaths == [Death { plant, cause }] and land.plants.is_empty()
}

test "a season on suitable soil ends a plant's stress, and it grows in that season" {
  var land = after_two_wet_seasons(), rng = random.new(1)
  doubled = 2 * land.plants[0].height
  set_wetness(edit land, 60)
  land.advance(edit rng)
  expect land.plants is [plant] and plant.stress == 0 and plant.height == doubled
}

test "soil that's mended and spoiled again between seasons leaves a plant's stress as it was" {
  var land = after_two_wet_seasons(), rng = random.new(1)
  set_wetness(edit land, 50)
  expect land.plants is [Plant { stress: 2, .. }]
  set_wetness(edit land, 61)
  expect land.advance(edit rng).deaths is [Death { cause: :drowning, plant }] and plant.stress == 3
}

test "with no endurance, one season on the wrong soil kills, but a spell between seasons doesn't" {
  var land = bare(), rng = random.new(1)
  seedling = land.plant(0, middle, edit rng)
  for wetness in [0, 50] { set_wetness(edit land, wetness) }
  land.advance(edit rng)
  expect land.plants is [plant] and plant.stress == 0 and plant.height == 2 * seedling.height
  set_wetness(edit land, 0)
  expect land.advance(edit rng).deaths is [Death { cause: :drought, .. }]
}

test "a plant that's too old dies of that, even in a drought" {
  var land = bare(Species { ..poplar, lifespan: 1 }), rng = random.new(1)
  land.plant(0, middle, edit rng)
  set_wetness(edit land, 0)
  expect land.advance(edit rng).deaths is [Death { cause: :old_age, .. }]
}

test "plants on the wrong soil still cast shade and die of it, unless they drown first" {
  endurance = each(2, 0)
  var land = bare(Species { ..poplar, endurance }), rng = random.new(1)
  land.plant(0, middle, edit rng)
  for _ in 0..5 { land.advance(edit rng) }
  land.plant(0, middle, edit rng)
  set_wetness(edit land, 100)
  deaths = land.advance(edit rng).deaths
  if endurance == 2 {
    expect deaths is [Death { cause: :shade, plant: Plant { id: 1, light: 25, .. } }]
    expect land.plants is [Plant { id: 0, stress: 1, .. }]
  } else {
    expect deaths.map(death => death.cause) == [:drowning, :drowning]
  }
}

test "a plant on the wrong soil drops no seed, and seeds again as soon as the soil suits it" {
  var land =
    bare(Species { ..hardy_poplar, growth: 20_000, seeds_per_season: 100.0, seed_range: 15_000 })
  var rng = random.new(1)
  land.plant(0, middle, edit rng)
  set_wetness(edit land, 61)
  for _ in 0..2 { expect land.advance(edit rng).seedlings.is_empty() }
  set_wetness(edit land, 50)
  expect not land.advance(edit rng).seedlings.is_empty()
}
