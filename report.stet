// The record of a change to a landscape.
part proofs/report

import ./geometry { Point }
import ./plant { Cause, Plant }

// The plant is as it was when it died.
pub data Death { plant: Plant, cause: Cause }

pub spec fn dead_plants(deaths: [Death]) -> [Plant] { deaths.map(death => death.plant) }

// Seedlings are as they were when they took root. One that was shaded out in its first season is in
// both lists. Plants that were put back count as seedlings too, and are as they were when felled.
pub data Report { seedlings: List<Plant> = [], deaths: List<Death> = [] }

pub fn Report.seedling_count(self, species: Size) -> Size {
  claim result == @seedlings.filter(plant => plant.species == species).size

  @seedlings.count(plant => plant.species == species)
}

pub fn Report.death_count(self, species: Size) -> Size {
  claim result == @deaths.filter(death => death.plant.species == species).size

  @deaths.count(death => death.plant.species == species)
}

// Whether this report tells the whole difference between two lists of plants. Each seedling and
// each plant from before is either in its place or among the dead, and no other plant has appeared.
pub spec fn Report.accounts_for(self, before: [Plant], after: [Plant]) -> Bool {
  is_permutation(roll(after) + roll_of_dead(@deaths), roll(before) + roll(@seedlings))
}

// What stays the same about a plant all its life.
pub data Identity { id: Int, species: Size, position: Point }

pub spec fn roll(plants: [Plant]) -> [Identity] { plants.map(identity) }

pub spec fn roll_of_dead(deaths: [Death]) -> [Identity] {
  deaths.map(death => identity(death.plant))
}

spec fn identity(plant: Plant) -> Identity {
  Identity { id: plant.id, species: plant.species, position: plant.position }
}
