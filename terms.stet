// The terms that the landscape's claims are stated in. None of this is ever run.
part of landscape

spec fn Landscape.has_given(self, id: Int) -> Bool { 0 <= id < @next_id }

// Whether this landscape felled a plant just as it is here, and hasn't put it back since.
spec fn Landscape.is_away(self, plant: Plant) -> Bool { @away.get(plant.id) == plant }

spec fn Landscape.is_dead(self, id: Int) -> Bool {
  @has_given(id) and not @away.has(id) and every plant in @plants { plant.id != id }
}

// Whether a plant that's away meets all that's claimed of the living ones, except that its cell may
// be forbidden.
spec fn Landscape.is_fit_to_return(self, plant: Plant) -> Bool {
  @has_given(plant.id)
    and is_in_its_span(plant, @species)
    and @ground.cell_at(plant.position) is not none
    and (@is_ground_changed or (is_well_rooted(plant, @species, @ground) and plant.stress == 0))
    and @index.can_find(plant)
}

// Whether each of these seedlings has an id that no plant had before, and that none can have again.
spec fn Landscape.gave_new_ids(self, before: Landscape, seedlings: [Plant]) -> Bool {
  is_in_id_order(seedlings)
    and every plant in seedlings { not before.has_given(plant.id) and @has_given(plant.id) }
}

spec fn Landscape.is_balanced(self, before: Landscape, report: Report, species: Size) -> Bool {
  @count(species)
    == before.count(species) + report.seedling_count(species) - report.death_count(species)
}

spec fn is_well_rooted(plant: Plant, species: [Species], ground: Ground) -> Bool {
  plant.species < species.size and species[plant.species].can_root(ground, plant.position)
}

spec fn is_in_its_span(plant: Plant, species: [Species]) -> Bool {
  plant.species < species.size
    and plant.is_true_to(species[plant.species])
    and plant.age < plant.lifespan
    and 0 <= plant.stress <= species[plant.species].endurance
}

spec fn is_seedling(plant: Plant, species: [Species]) -> Bool {
  plant.species < species.size and plant.is_seedling_of(species[plant.species])
}

// Whether there's one seedling for each seed that's on suitable ground, and no others.
spec fn are_sprouts_of(
  seedlings: [Plant],
  seeds: [Seed],
  species: [Species],
  ground: Ground,
) -> Bool {
  seedlings.map(seed_of) == seeds.filter(seed => {
    seed.species < species.size and species[seed.species].can_root(ground, seed.position)
  })
}

spec fn is_grown_from(plant: Plant, before: [Plant], species: [Species], ground: Ground) -> Bool {
  plant.species < species.size and any earlier in before {
    plant.is_a_season_after(
      earlier,
      species[plant.species],
      is_well_rooted(earlier, species, ground),
    )
  }
}

// A seedling doesn't grow in the season that it takes root, but it may be shaded.
spec fn is_one_of(plant: Plant, seedlings: [Plant]) -> Bool {
  any seedling in seedlings { plant == Plant { ..seedling, light: plant.light } }
}

spec fn can_live(plant: Plant, species: [Species]) -> Bool {
  plant.species < species.size
    and plant.age < plant.lifespan
    and plant.stress <= species[plant.species].endurance
    and plant.light + species[plant.species].shade_tolerance >= 100
}

spec fn died_naturally(death: Death, species: [Species], ground: Ground) -> Bool {
  plant = death.plant
  habits = species.get(plant.species) else return false
  some(:soil(wetness)) = ground.cell_at(plant.position) else return false
  (is_old, is_spent) = (plant.age >= plant.lifespan, plant.stress > habits.endurance)
  match death.cause {
    :old_age => is_old
    :drought => not is_old and is_spent and wetness < habits.driest
    :drowning => not is_old and is_spent and wetness > habits.wettest
    :shade => not is_old and not is_spent and plant.light + habits.shade_tolerance < 100
    :cleared | :uprooted => false
  }
}
