// Which plants are felled when a path is cleared.
import random
import thicket { Area, Death, Ground, Landscape, Point }
import ./plot { at, bare, cells_of, poplar }

test "clearing a path takes the plants on its edge, and leaves the map as it was" {
  var land = bare(), rng = random.new(1)
  inside = [at(3_400, 3_800), at(8_800, 6_600)].map(point => land.plant(0, point, edit rng))
  outside = [at(3_400, 3_801), at(8_801, 6_600)].map(point => land.plant(0, point, edit rng))
  report = land.clear(Area.path([at(0, 0), at(8_000, 6_000)], 1_000))
  expect report.deaths == inside.map(plant => Death { plant, cause: :cleared })
  expect land.plants == outside and cells_of(land) == cells_of(bare())
}

// Above 64 points, a path's plants are found in another way.
test "a path fells the same plants in the same order, however often its last point is repeated" {
  var land = bare(), rng = random.new(1)
  stems = [at(3_400, 3_800), at(3_400, 3_801), at(8_800, 6_600), at(8_801, 6_600)]
  plants = stems.map(point => land.plant(0, point, edit rng))
  var points: List<Point> = [at(0, 0)]
  points.grow_to(each(2, 64, 65, 1_000), at(8_000, 6_000))

  report = land.clear(Area.path(points, 1_000))
  expect report.deaths == [plants[0], plants[2]].map(plant => Death { plant, cause: :cleared })
  expect land.plants == [plants[1], plants[3]]
}

test "clearing a path of 500 km is exact to the millimeter" {
  var land = Landscape(Ground(1, 500_000_000, [:soil(50)]), [poplar]), rng = random.new(1)
  inside = land.plant(0, at(199_999_400, 150_000_800), edit rng)
  outside = land.plant(0, at(199_999_400, 150_000_801), edit rng)
  report = land.clear(Area.path([at(0, 0), at(400_000_000, 300_000_000)], 1_000))
  expect report.deaths == [Death { plant: inside, cause: :cleared }] and land.plants == [outside]
}

test "clearing a path of many points takes just the plants that it has" (seed: Int) {
  // On the smallest map, the plants stand in heaps.
  width = each(3, 300, 500_000_000)
  var land = Landscape(Ground(1, width, [:soil(50)]), [poplar]), rng = random.new(seed)
  before = land.scatter(0, 200, edit rng).seedlings
  points = List.filled_by(rng.between(50, 150), step => at(width * step / 150, rng.below(width)))
  path = Area.path(points, each(0, width / 300, width / 4))

  felled = land.clear(path).deaths.map(death => death.plant)
  expect felled == before.filter(plant => path.has(plant.position))
  expect land.plants == before.filter(plant => not path.has(plant.position))
}
