// The plants that stand on a map, and every change that can be made to them.
import random
import ./geometry { Point }
import ./ground { Ground }
import ./plant { Plant, sprout }
import ./species { Species, Unsuitable }

pub type Landscape {
  pub readonly ground: Ground,
  pub readonly species: List<Species>,
  // The living plants, in the order that they took root.
  pub readonly plants: List<Plant>,
  next_id: Int,
}
  // Nothing stands on forbidden or unsuitable ground.
  claim every plant in @plants { is_well_rooted(plant, @species, @ground) }

spec fn is_well_rooted(plant: Plant, species: [Species], ground: Ground) -> Bool {
  plant.species < species.size and species[plant.species].can_root(ground, plant.position)
}

// Makes a bare landscape. From here on, a species is named by its position in this list.
pub fn Landscape.new(take ground: Ground, take species: List<Species>) -> Landscape {
  claim result.plants.is_empty()

  Landscape { ground, species, plants: [], next_id: 0 }
}

// The number of living plants of a species.
pub fn Landscape.count(self, species: Size) -> Size {
  @plants.count(plant => plant.species == species)
}

// Plants one seedling, and returns it.
pub fn Landscape.plant(
  edit self,
  species: Size,
  position: Point,
  edit rng: random.Rng,
) -> ignorable Plant fails Unsuitable {
  require species < @species.size
  claim succeeds == @species[species].can_root(@ground, position)
  claim @plants == if succeeds { old @plants + [result] } else { old @plants }
  claim if succeeds { result.species == species and result.position == position }

  if @species[species].objection(@ground, position) is some(reason) { fail reason }
  seedling = sprout(@next_id, species, @species[species], position, edit rng)
  @plants.push(seedling)
  @next_id += 1
  seedling
}
