// The record of a change to a landscape.
import ./geometry { Point }
import ./plant { Cause, Plant }

// The plant is as it was when it died.
pub data Death { plant: Plant, cause: Cause }

pub spec fn dead_plants(deaths: [Death]) -> [Plant] { deaths.map(death => death.plant) }

// Seedlings are as they were when they took root. One that was shaded out in its first season is in
// both lists. Plants that were put back count as seedlings too, and are as they were when felled.
pub data Report { seedlings: List<Plant> = [], deaths: List<Death> = [] }

pub fn Report.seedling_count(self, species: Size) -> Size {
  claim result == @seedlings.filter(plant => plant.species == species).size

  @seedlings.count(plant => plant.species == species)
}

pub fn Report.death_count(self, species: Size) -> Size {
  claim result == @deaths.filter(death => death.plant.species == species).size

  @deaths.count(death => death.plant.species == species)
}

// Whether this report tells the whole difference between two lists of plants. Each seedling and
// each plant from before is either in its place or among the dead, and no other plant has appeared.
pub spec fn Report.accounts_for(self, before: [Plant], after: [Plant]) -> Bool {
  is_permutation(roll(after) + roll_of_dead(@deaths), roll(before) + roll(@seedlings))
}

// Each species' count is its previous count, plus its seedlings, minus its deaths.
pub proof fn counts_balance(report: Report, before: [Plant], after: [Plant], species: Size) {
  require report.accounts_for(before, after)

  claim after.count(plant => plant.species == species)
    == before.count(plant => plant.species == species)
      + report.seedling_count(species)
      - report.death_count(species)

  // The two rolls hold the same plants, so they hold the same number of this species.
  spec found = roll(after) + roll_of_dead(report.deaths)
  spec expected = roll(before) + roll(report.seedlings)
  permutation_sum(found, expected, each => Int(each.species == species))
  roll_counts(before, species)
  roll_counts(report.seedlings, species)
  roll_counts(after, species)
  roll_of_dead_counts(report.deaths, species)
}

// What stays the same about a plant all its life.
pub data Identity { id: Int, species: Size, position: Point }

pub spec fn roll(plants: [Plant]) -> [Identity] { plants.map(identity) }

pub spec fn roll_of_dead(deaths: [Death]) -> [Identity] {
  deaths.map(death => identity(death.plant))
}

spec fn identity(plant: Plant) -> Identity {
  Identity { id: plant.id, species: plant.species, position: plant.position }
}

proof fn roll_counts(plants: [Plant], species: Size) {
  claim roll(plants).sum(each => Int(each.species == species))
    == plants.count(plant => plant.species == species)
}

proof fn roll_of_dead_counts(deaths: [Death], species: Size) {
  claim roll_of_dead(deaths).sum(each => Int(each.species == species))
    == deaths.count(death => death.plant.species == species)
}

pub proof fn roll_ignores_order(first: [Plant], second: [Plant], all: [Plant]) {
  require is_permutation(first + second, all)
  claim is_permutation(roll(first) + roll(second), roll(all))
}
