// The plants that stand on a map, and every change that can be made to them.
//
// Each call `uses nothing`, so it can't read the clock or the system's random numbers. That's why
// the same calls with the same generator give the same landscape.
//
// This file has the public calls and what they promise. terms.stet defines the words of the claims.
part season, terms, proofs/landscape

import random
import ./area { Area }
import ./away { keeps_places, same_places_same_map, send_away, take_back, would_return }
import ./geometry { Point }
import ./ground { Ground, GroundChange, forbidding_leaves_no_soil }
import ./id_order { is_in_id_order, sort_by_id }
import ./light {
  fair_light_ignores_order, fair_light_spares_the_taller, has_fair_light, only_the_overtopped_lose,
  share_light,
}
import ./plant { Plant, is_forbidden, sprout }
import ./removal { fell, uproot }
import ./report {
  Death, Report, counts_balance, dead_plants, roll, roll_ignores_order, roll_of_dead,
}
import ./seed { Seed, seed_of, seeds_all_over, seeds_of }
import ./species { Species, Unsuitable }
import ./stems { StemIndex }

pub type Landscape {
  pub readonly ground: Ground,
  pub readonly species: List<Species>,
  // The living plants, in the order that they took root.
  pub readonly plants: List<Plant>,
  // The plants that have been felled and not put back, by id, each as it was when it was felled.
  away: Map<Int, Plant> = Map(),
  // Finds the plants to uproot. It lists those that are away too, since they may come back.
  index: StemIndex = StemIndex.empty(),
  next_id: Int,
  // Until the ground is first changed, a season needn't look at the soil under each plant. On a map
  // of millions of cells, that would make it about 7% slower.
  is_ground_changed: Bool = false,
}
  // Nothing stands off the map or on forbidden ground.
  claim every plant in @plants { @ground.cell_at(plant.position) is some(:soil(_)) }

  // Only a change to the ground can leave a plant on the wrong soil, or under stress.
  claim if not @is_ground_changed {
    every plant in @plants {
      is_well_rooted(plant, @species, @ground) and plant.stress == 0
    }
  }

  // Nothing is larger, older or more stressed than its species allows.
  claim every plant in @plants { is_in_its_span(plant, @species) }

  // The map and the species change only as the user asks, since every rule is judged by those.
  claim every method { identical(@species, old @species) }
  claim every method except [change_ground] {
    @ground == old @ground and @is_ground_changed == old @is_ground_changed
  }

  // No two living plants share an id, and an id that has been given out is never free again.
  claim is_in_id_order(@plants) and @next_id >= 0
  claim every plant in @plants { @has_given(plant.id) }
  claim every method {
    every id: Int {
      if (old self).has_given(id) { @has_given(id) }
    }
  }

  // A plant that's away isn't also standing, and stays fit to stand again.
  claim every plant in @plants { not @away.has(plant.id) }
  claim every id, plant in @away { plant.id == id and @is_fit_to_return(plant) }

  // Only clearing sends a plant away, and only putting it back ends that.
  claim every method except [clear, put_back] { identical(@away, old @away) }

  // A plant that has died in any other way never returns.
  claim every pub method {
    every id: Int {
      if (old self).is_dead(id) { @is_dead(id) }
    }
  }

  // The index is never out of date, and will look for the next seedling among the unlisted.
  claim every plant in @plants { @index.can_find(plant) }
  claim @index.is_unlisted(@next_id)

// Makes a bare landscape. From here on, a species is named by its position in this list.
pub fn Landscape.new(take ground: Ground, take species: List<Species>) -> Landscape uses nothing {
  claim result.plants.is_empty() and result.away.is_empty() and not result.is_ground_changed
  claim result.ground == old ground and identical(result.species, old species)

  Landscape { ground, species, plants: [], next_id: 0 }
}

// The number of living plants of a species.
pub fn Landscape.count(self, species: Size) -> Size {
  claim result == @plants.filter(plant => plant.species == species).size

  @plants.count(plant => plant.species == species)
}

// Plants one seedling, and returns it.
pub fn Landscape.plant(
  edit self,
  species: Size,
  position: Point,
  edit rng: random.Rng,
) -> ignorable Plant fails Unsuitable uses nothing {
  require species < @species.size
  claim succeeds == @species[species].can_root(@ground, position)
  claim if fails Unsuitable(reason) { @species[species].objection(@ground, position) == reason }
  claim @plants == if succeeds { old @plants + [result] } else { old @plants }
  claim if succeeds { result.species == species and result.position == position }
  claim if succeeds {
    @gave_new_ids(old self, [result]) and is_seedling(result, @species)
  }

  if @species[species].objection(@ground, position) is some(reason) { fail reason }
  seedling = sprout(@next_id, species, @species[species], position, edit rng)
  @plants.push(seedling)
  @next_id += 1
  seedling
}

// Drops seeds at random all over the map. Those that land on suitable ground take root.
pub fn Landscape.scatter(
  edit self,
  species: Size,
  seed_count: Size,
  edit rng: random.Rng,
) -> ignorable Report uses nothing {
  require species < @species.size
  claim result.accounts_for(old @plants, @plants) and result.deaths.is_empty()
  claim every kind: Size { @is_balanced(old self, result, kind) }
  claim @gave_new_ids(old self, result.seedlings)
  claim every plant in result.seedlings { is_well_rooted(plant, @species, @ground) }
  claim every plant in result.seedlings { is_seedling(plant, @species) }

  // The plants that were there are left alone, and every seed on suitable ground takes root.
  claim @plants == old @plants + result.seedlings
  claim last seeds_all_over(@ground, species, seed_count, _) returned dropped
    and are_sprouts_of(result.seedlings, dropped, @species, @ground)

  seeds = seeds_all_over(@ground, species, seed_count, edit rng)
  seedlings = @germinate(seeds, edit rng)
  @plants.extend(seedlings)
  Report { seedlings }
}

// Runs one season. The plants drop their seeds and grow, if their soil suits them. Then they shade
// each other, and the seedlings too, and some die of old age, the wrong soil or shade.
pub fn Landscape.advance(edit self, edit rng: random.Rng) -> ignorable Report uses nothing {
  claim result.accounts_for(old @plants, @plants)
  claim every kind: Size { @is_balanced(old self, result, kind) } by {
    counts_balance(result, old @plants, @plants, kind)
  }

  claim @gave_new_ids(old self, result.seedlings)
  claim every plant in result.seedlings { is_well_rooted(plant, @species, @ground) }
  claim every plant in result.seedlings { is_seedling(plant, @species) }
  claim every plant in @plants + dead_plants(result.deaths) {
    is_grown_from(plant, old @plants, @species, @ground) or is_one_of(plant, result.seedlings)
  }

  claim every death in result.deaths { died_naturally(death, @species, @ground) }
  claim every plant in @plants { can_live(plant, @species) }

  // Just the plants on suitable soil get to seed, and just the seeds on suitable ground take root.
  claim last seeds_of(parents, habits, _) returned dropped
    and parents == (old @plants).filter(plant => is_well_rooted(plant, @species, @ground))
    and identical(habits, @species)
    and are_sprouts_of(result.seedlings, dropped, @species, @ground)
  claim every plant in result.seedlings {
    seed_of(plant).has_parent_in(
      (old @plants).filter(parent => is_well_rooted(parent, @species, @ground)),
      @species,
    )
  }

  // The light is shared among all that stood in this season, including those that it killed.
  claim has_fair_light(@plants + dead_plants(result.deaths))
  claim only_the_overtopped_lose(@plants + dead_plants(result.deaths))

  seeds = if @is_ground_changed {
    seeds_of(@plants.filter(plant => @suits(plant)), @species, edit rng)
  } else {
    seeds_of(@plants, @species, edit rng)
  }

  seedlings = @germinate(seeds, edit rng)
  var standing = @plants.map(plant => {
    if @suits(plant) { plant.grown(@species[plant.species]) } else { plant.stressed() }
  })

  standing.extend(seedlings)
  share_light(edit standing)
  prove roll(standing) == roll(@plants) + roll(seedlings)
  (survivors, deaths) = thin(standing, @species, @ground)
  proof fair_light_ignores_order(survivors + dead_plants(deaths), standing)
  proof fair_light_spares_the_taller(survivors + dead_plants(deaths))
  @plants = survivors
  @index = StemIndex.empty()  // It would go on listing the dead.
  Report { seedlings, deaths }
}

// Removes the plants whose stems are in an area. The ground is left as it was, so seed can fill the
// area again.
pub fn Landscape.clear(edit self, area: Area) -> ignorable Report uses nothing {
  claim result.accounts_for(old @plants, @plants) and result.seedlings.is_empty()
  claim every kind: Size { @is_balanced(old self, result, kind) } by {
    // Every plant is accounted for, so the counts follow.
    counts_balance(result, old @plants, @plants, kind)
  }

  claim @plants == (old @plants).filter(plant => not area.has(plant.position))
  claim every death in result.deaths { death.cause == :cleared }
  claim dead_plants(result.deaths) == (old @plants).filter(plant => area.has(plant.position))

  // Each felled plant is now away, just as it was, and so is each that was away before.
  claim every plant: Plant {
    @is_away(plant) == ((old self).is_away(plant) or dead_plants(result.deaths).has(plant))
  }

  // With the same claim on `put_back`, this shows that an undo restores even the order of `away`.
  claim keeps_places(old @away, @away)

  report = fell(edit @plants, area)
  send_away(edit @away, report.deaths)
  report
}

// Puts back the plants that a report records as cleared, each as it was when it was felled, and
// returns them as seedlings. It passes over one that isn't away, or whose cell is forbidden.
pub fn Landscape.put_back(edit self, report: Report) -> ignorable Report uses nothing {
  claim result.accounts_for(old @plants, @plants) and result.deaths.is_empty()
  claim every kind: Size { @is_balanced(old self, result, kind) } by {
    // Every plant is accounted for, so the counts follow.
    counts_balance(result, old @plants, @plants, kind)
  }

  // The seedlings join the living plants, which are always in id order.
  claim identical(self, Landscape { ..old self, plants: @plants, away: @away })
  claim is_permutation(@plants, old @plants + result.seedlings) and is_in_id_order(result.seedlings)

  // Plants come back only as they were last felled, and none that's listed is left out of soil.
  claim every plant: Plant {
    result.seedlings.has(plant) == would_return(plant, report, old @away, @ground)
  }

  // That uses up their fellings, and no others.
  claim every plant: Plant {
    @is_away(plant) == ((old self).is_away(plant) and not result.seedlings.has(plant))
  }

  // With the same claim on `clear`, this shows that an undo restores even the order of `away`.
  claim keeps_places(old @away, @away)

  var seedlings = take_back(edit @away, report, @ground)

  // An id names just one plant among those that are away.
  prove every plant: Plant {
    @is_away(plant) == ((old self).is_away(plant) and not seedlings.has(plant))
  }

  // They meet the claims on living plants, since they did while they were away.
  prove every plant in seedlings { (old self).is_fit_to_return(plant) }

  // Ids rise in the order that plants take root, so they give each its old place.
  @plants.extend(seedlings)
  sort_by_id(edit @plants)
  sort_by_id(edit seedlings)
  proof roll_ignores_order(old @plants, seedlings, @plants)
  Report { seedlings }
}

// Changes each cell that an area touches, and uproots the plants whose stems that leaves on
// forbidden ground. Plants that it leaves on the wrong soil aren't harmed until a season passes.
pub fn Landscape.change_ground(edit self, area: Area, change: GroundChange) -> ignorable Report
    uses nothing {
  claim result.accounts_for(old @plants, @plants) and result.seedlings.is_empty()
  claim every kind: Size { @is_balanced(old self, result, kind) } by {
    // Every plant is accounted for, so the counts follow.
    counts_balance(result, old @plants, @plants, kind)
  }

  claim @ground.is_changed_from(old @ground, area, change)
  claim @plants == (old @plants).filter(plant => not is_forbidden(plant, @ground))
  claim every death in result.deaths { death.cause == :uprooted }
  claim dead_plants(result.deaths) == (old @plants).filter(plant => is_forbidden(plant, @ground))

  // No plant is left standing in the road.
  claim if change == :forbid {
    every plant in @plants { not area.has(plant.position) }
  } by {
    prove every plant in @plants { not area.has(plant.position) } by {
      if area.has(plant.position) {
        forbidding_leaves_no_soil(old @ground, @ground, area, plant.position)
      }
    }
  }

  newly_forbidden = @ground.change(area, change)
  @is_ground_changed = true
  bounds = newly_forbidden else return Report {}
  uproot(edit @plants, @ground, bounds, edit @index, @away, @next_id)
}
