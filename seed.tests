import ./geometry { max_length }
import ./plant { sprout }
import ./samples { tree }

const origin = Point { x: 0, y: 0 }

fn seeds_from(height: Int, light: Int, seeds_per_season: F64, parents: Int) -> List<Seed> {
  var rng = random.new(1)
  habits = Species { ..tree(), seeds_per_season, seed_range: 10_000 }
  parent = Plant { ..sprout(0, 1, habits, origin, edit rng), height, light }
  seeds_of(List.filled(parents, parent), [tree(), habits], edit rng)
}

test "a plant seeds from half its species' height" {
  expect seeds_from(height: 4_999, light: 100, seeds_per_season: 8.0, parents: 1).is_empty()
  seeds = seeds_from(height: 5_000, light: 100, seeds_per_season: 8.0, parents: 1)
  expect seeds.size == 8 and seeds.all(seed => seed.species == 1)
}

test "a shaded plant drops fewer seeds, and fractions of a seed add up" {
  expect seeds_from(height: 5_000, light: 25, seeds_per_season: 8.0, parents: 1).size == 2
  expect seeds_from(height: 5_000, light: 0, seeds_per_season: 8.0, parents: 1_000).is_empty()
  expect 900
    < seeds_from(height: 5_000, light: 10, seeds_per_season: 1.0, parents: 10_000).size
    < 1_100
}

test "no seed is left out, however many there are to a parent, and however many parents" {
  (rate, parents) = each((70_000, 1), (1, 70_000))
  expect seeds_from(height: 5_000, light: 100, seeds_per_season: F64(rate), parents).size == 70_000
}

test "only a plant's height and light decide how many seeds it drops" (
  plant: Plant,
  habits: Species,
  seed: u8,
) {
  var rng = random.new(seed)
  for height in [plant.height, habits.full_height.ceil_div(2), habits.full_height] {
    parent = Plant { ..plant, species: 0, position: origin, height }
    seeds = seeds_of([parent], [Species { ..habits, seeds_per_season: 100.0 }], edit rng)
    expect seeds.size == if 2 * height >= habits.full_height { parent.light } else { 0 }
  }
}

test "a species can drop less than one seed a season" {
  seeds = seeds_from(height: 5_000, light: 100, seeds_per_season: 0.1, parents: 10_000)
  expect 900 < seeds.size < 1_100
}

test "seeds fall all around, mostly nearby, and a few near the end of their range" {
  seeds = seeds_from(height: 5_000, light: 100, seeds_per_season: 10_000.0, parents: 1)
  distances = seeds.map(seed => origin.squared_distance(seed.position).isqrt())
  expect distances.count(distance => distance < 5_000) > 7_000
  expect distances.max() is some(farthest) and 9_500 < farthest <= 10_000

  quarter = (each(-1, 1), each(-1, 1))
  landed = seeds.count(seed => (seed.position.x.sign(), seed.position.y.sign()) == quarter)
  expect 2_350 < landed < 2_650
}

test "the longest range can be thrown from either corner of the largest map" {
  var rng = random.new(1)
  corner = each(origin, Point { x: max_length - 1, y: max_length - 1 })
  for _ in 0..1_000 {
    point = landing_point(corner, max_length, edit rng)
    expect corner.squared_distance(point) <= max_length * max_length
  }
}
