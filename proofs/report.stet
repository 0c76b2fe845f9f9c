// Why the counts balance when a report accounts for every plant.
part of report

// Each species' count is its previous count, plus its seedlings, minus its deaths.
pub proof fn counts_balance(report: Report, before: [Plant], after: [Plant], species: Size) {
  require report.accounts_for(before, after)

  claim after.count(plant => plant.species == species)
    == before.count(plant => plant.species == species)
      + report.seedling_count(species)
      - report.death_count(species)

  // The two rolls hold the same plants, so they hold the same number of this species.
  spec found = roll(after) + roll_of_dead(report.deaths)
  spec expected = roll(before) + roll(report.seedlings)
  permutation_sum(found, expected, each => Int(each.species == species))
  roll_counts(before, species)
  roll_counts(report.seedlings, species)
  roll_counts(after, species)
  roll_of_dead_counts(report.deaths, species)
}

proof fn roll_counts(plants: [Plant], species: Size) {
  claim roll(plants).sum(each => Int(each.species == species))
    == plants.count(plant => plant.species == species)
}

proof fn roll_of_dead_counts(deaths: [Death], species: Size) {
  claim roll_of_dead(deaths).sum(each => Int(each.species == species))
    == deaths.count(death => death.plant.species == species)
}

pub proof fn roll_ignores_order(first: [Plant], second: [Plant], all: [Plant]) {
  require is_permutation(first + second, all)
  claim is_permutation(roll(first) + roll(second), roll(all))
}
