// How equals on one spot share the loss of light.
import random
import thicket { Cause, Species }
import ./plot { bare, middle, poplar }

// At a height of 1 mm, their vigor can't make one taller than another.
const mat = Species { ..poplar, growth: 1, full_height: 1, shade_tolerance: 99 }

test "up to seven equals on one spot get some light" {
  (count, light) = each((2, 62), (3, 25), (7, 1))
  var land = bare(mat), rng = random.new(1)
  for _ in 0..count { land.plant(0, middle, edit rng) }
  expect land.advance(edit rng).deaths.is_empty()
  expect land.plants.map(plant => plant.light) == List.filled(count, light)
}

test "eight equals on one spot get no light, and all die of shade" {
  var land = bare(mat), rng = random.new(1)
  for _ in 0..8 { land.plant(0, middle, edit rng) }
  deaths = land.advance(edit rng).deaths
  expect deaths.map(death => (death.cause, death.plant.light)) == List.filled(8, (Cause.shade, 0))
  expect land.plants.is_empty()
}
