// How many seeds a plant drops, and where they land.
import random
import ./geometry { Length, Point }
import ./ground { Ground }
import ./plant { Plant }
import ./species { Species }

pub data Seed { species: Size, position: Point }

// Whether one of these plants is of the seed's species, tall enough to seed and near enough.
pub spec fn Seed.has_parent_in(self, plants: [Plant], species: [Species]) -> Bool {
  @species < species.size and any parent in plants {
    parent.species == @species
      and 2 * parent.height >= species[@species].full_height
      and parent.position.squared_distance(@position) <= species[@species].seed_range.power(2)
  }
}

pub spec fn seed_of(plant: Plant) -> Seed {
  Seed { species: plant.species, position: plant.position }
}

// Returns the seeds that these plants drop in one season, wherever they land.
pub fn seeds_of(plants: [Plant], species: [Species], edit rng: random.Rng) -> List<Seed> {
  claim every seed in result { seed.has_parent_in(plants, species) }

  var seeds = List<Seed>()
  for parent in plants {
    habits = species[parent.species]
    for _ in 0..seed_count(parent, habits, edit rng) {
      position = landing_point(parent.position, habits.seed_range, edit rng)
      seeds.push(Seed { species: parent.species, position })
    }
  }

  seeds
}

// Returns seeds that are each as likely to be at one point of the map as at any other.
pub fn seeds_all_over(
  ground: Ground,
  species: Size,
  count: Size,
  edit rng: random.Rng,
) -> List<Seed> {
  claim result.size == count
  claim every seed in result {
    seed.species == species and ground.cell_at(seed.position) is not none
  }

  var seeds = List<Seed>()
  for _ in 0..count {
    position = Point { x: rng.below(ground.width()), y: rng.below(ground.depth()) }
    seeds.push(Seed { species, position })
  }

  seeds
}

// A plant seeds once it's half its species' full height, in proportion to its light. A fraction of
// a seed is the chance of one more.
fn seed_count(parent: Plant, habits: Species, edit rng: random.Rng) -> Int {
  claim if 2 * parent.height < habits.full_height { result == 0 }

  if 2 * parent.height < habits.full_height { return 0 }
  expected = habits.seeds_per_season * F64(parent.light) / 100.0
  (expected + rng.float()).to_int() else panic("a SeedRate fits in an Int")
}

// Most seeds fall near the parent, which is what makes clumps. Each has its own reach, and lands
// anywhere within that.
fn landing_point(parent: Point, seed_range: Length, edit rng: random.Rng) -> Point {
  claim parent.squared_distance(result) <= seed_range * seed_range

  reach = rng.between(0, seed_range)

  // allow(may-not-terminate): each try has better than an even chance of being inside the circle
  loop {
    x = parent.x + rng.between(-reach, reach)
    y = parent.y + rng.between(-reach, reach)
    point = Point { x, y }
    if parent.squared_distance(point) <= reach * reach { return point }
  }
}
