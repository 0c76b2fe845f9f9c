// The life of a single plant.
import random
import ./crown { Crown }
import ./geometry { Point }
import ./ground { Percent }
import ./species { Extent, Seasons, Species }

// Plants differ in vigor so that seedlings of one season don't stay tied for the light all their
// lives.
const least_vigor = 75

pub type Vigor = Int where least_vigor <= it <= 100

pub data Plant {
  // A landscape never gives two plants the same id, even after one has died.
  id: Int,
  // The position of its species in the landscape's list.
  species: Size,
  position: Point,
  height: Extent,
  crown_radius: Extent,
  // In seasons. A seedling's age is 0.
  age: Int,
  // The light that it got in its last season, which it spends in the next. It starts with 100.
  light: Percent,
  // The percentage of its species' growth and full height that this plant has.
  vigor: Vigor,
  // The age at which it dies, if nothing kills it sooner.
  lifespan: Seasons,
}

pub spec fn is_in_id_order(plants: [Plant]) -> Bool {
  every later in 0..plants.size {
    every earlier in 0..later { plants[earlier].id < plants[later].id }
  }
}

pub type Cause = old_age | shade | cleared

// Makes a seedling, which has one season's growth. Its lifespan is drawn from the last third of its
// species', so that plants of one age don't all fall at once.
pub fn sprout(
  id: Int,
  species: Size,
  habits: Species,
  position: Point,
  edit rng: random.Rng,
) -> Plant {
  claim result.id == id and result.species == species and result.position == position
  claim result.age == 0 and result.lifespan <= habits.lifespan

  vigor = rng.between(least_vigor, 100)
  lifespan = habits.lifespan - rng.below(habits.lifespan / 3 + 1)
  height = percent_of(min(habits.growth, habits.full_height), vigor)
  crown_radius = crown_radius_at(habits, height)
  Plant { id, species, position, height, crown_radius, age: 0, light: 100, vigor, lifespan }
}

internal fn Plant.crown(self) -> Crown {
  Crown { center: @position, radius: @crown_radius, height: @height }
}

// Returns the plant a season older. It grows in proportion to its light.
internal fn Plant.grown(self, habits: Species) -> Plant {
  gain = percent_of(percent_of(habits.growth, @vigor), @light)
  height = min(@height + gain, percent_of(habits.full_height, @vigor))
  Plant { ..self, height, crown_radius: crown_radius_at(habits, height), age: @age + 1 }
}

// Returns what this plant dies of, or none if it lives on. Old age comes first, since more light
// wouldn't have saved it.
internal fn Plant.fate(self, habits: Species) -> Cause? {
  if @age >= @lifespan { return :old_age }
  if 100 - @light > habits.shade_tolerance { return :shade }
  none
}

// Rounds up, so that the smallest plants still grow.
fn percent_of(amount: Extent, percent: Percent) -> Int { (amount * percent).ceil_div(100) }

fn crown_radius_at(habits: Species, height: Extent) -> Int {
  (habits.full_crown_radius * height).ceil_div(habits.full_height)
}
