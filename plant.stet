// The life of a single plant.
part proofs/plant

import random
import ./crown { Crown }
import ./geometry { Point }
import ./ground { Ground, Percent }
import ./species { Extent, Seasons, Species }

// Plants differ in vigor so that seedlings of one season don't stay tied for the light all their
// lives.
const least_vigor = 75

pub type Vigor = Int where least_vigor <= it <= 100

pub data Plant {
  // A landscape never gives two plants the same id, even after one has died.
  id: Int,
  // The position of its species in the landscape's list.
  species: Size,
  position: Point,
  height: Extent,
  crown_radius: Extent,
  // In seasons. A seedling's age is 0.
  age: Int,
  // The light that it got in its last season, which it spends in the next. It starts with 100.
  light: Percent,
  // The percentage of its species' growth and full height that this plant has.
  vigor: Vigor,
  // The age at which it dies, if nothing kills it sooner.
  lifespan: Seasons,
  // The seasons in a row that it has just spent on soil that's too dry or too wet for it.
  stress: Int = 0,
}

pub type Cause = old_age | shade | cleared | uprooted | drought | drowning

// Makes a seedling, which has one season's growth. Its lifespan is drawn from the last third of its
// species', so that plants of one age don't all fall at once.
pub fn sprout(
  id: Int,
  species: Size,
  habits: Species,
  position: Point,
  edit rng: random.Rng,
) -> Plant {
  claim result.id == id and result.species == species and result.position == position
  claim result.is_seedling_of(habits)

  vigor = rng.between(least_vigor, 100)
  lifespan = habits.lifespan - rng.below(habits.lifespan / 3 + 1)
  height = percent_of(min(habits.growth, habits.full_height), vigor)
  crown_radius = crown_radius_at(habits, height)
  Plant { id, species, position, height, crown_radius, age: 0, light: 100, vigor, lifespan }
}

internal fn Plant.crown(self) -> Crown {
  Crown { center: @position, radius: @crown_radius, height: @height }
}

// Returns the plant after a season on the wrong soil.
internal fn Plant.stressed(self) -> Plant { Plant { ..self, age: @age + 1, stress: @stress + 1 } }

// Returns the plant after a season on suitable soil. It grows in proportion to its light.
internal fn Plant.grown(self, habits: Species) -> Plant {
  claim if @is_true_to(habits) and @age < @lifespan { result.is_a_season_after(self, habits, true) }

  gain = percent_of(percent_of(habits.growth, @vigor), @light)
  height = min(@height + gain, percent_of(habits.full_height, @vigor))
  Plant { ..self, height, crown_radius: crown_radius_at(habits, height), age: @age + 1, stress: 0 }
}

// Returns what this plant dies of, or none if it lives on. Old age comes first and then the soil,
// since more light wouldn't have saved it from either.
internal fn Plant.fate(self, habits: Species, ground: Ground) -> Cause? {
  if @age >= @lifespan { return :old_age }
  if @stress > habits.endurance {
    return if habits.objection(ground, @position) == :too_dry { :drought } else { :drowning }
  }

  if 100 - @light > habits.shade_tolerance { return :shade }
  none
}

pub fn is_forbidden(plant: Plant, ground: Ground) -> Bool {
  ground.cell_at(plant.position) is some(:forbidden)
}

// Rounds up, so that the smallest plants still grow.
fn percent_of(amount: Extent, percent: Percent) -> Int { (amount * percent).ceil_div(100) }

fn crown_radius_at(habits: Species, height: Extent) -> Int {
  (habits.full_crown_radius * height).ceil_div(habits.full_height)
}

// The functions below state the rules of a plant's life for claims. They share no arithmetic
// with the code above them, which they check.

// Whether a plant's lifespan and size are ones that its species allows.
pub spec fn Plant.is_true_to(self, habits: Species) -> Bool {
  0 <= @age <= @lifespan <= habits.lifespan
    and 3 * @lifespan >= 2 * habits.lifespan
    and @height <= rounded_up(habits.full_height * @vigor, 100)
    and @crown_radius == rounded_up(habits.full_crown_radius * @height, habits.full_height)
}

pub spec fn Plant.is_seedling_of(self, habits: Species) -> Bool {
  @is_true_to(habits)
    and @age == 0
    and @light == 100
    and @stress == 0
    and @height == rounded_up(min(habits.growth, habits.full_height) * @vigor, 100)
}

// Whether this is the same plant as `earlier`, with one more season's age, and with growth or else
// stress, as its soil decides. Its light may be anything.
pub spec fn Plant.is_a_season_after(
  self,
  earlier: Plant,
  habits: Species,
  is_suited: Bool,
) -> Bool {
  gain = rounded_up(rounded_up(habits.growth * @vigor, 100) * earlier.light, 100)
  (@id, @species, @position) == (earlier.id, earlier.species, earlier.position)
    and (@vigor, @lifespan) == (earlier.vigor, earlier.lifespan)
    and @age == earlier.age + 1
    and @is_true_to(habits)
    and if is_suited {
      @stress == 0
        and @height == min(earlier.height + gain, rounded_up(habits.full_height * @vigor, 100))
    } else {
      @stress == earlier.stress + 1
        and (@height, @crown_radius) == (earlier.height, earlier.crown_radius)
    }
}

spec fn rounded_up(amount: Int, divisor: Extent) -> Int { (amount + divisor - 1) / divisor }
