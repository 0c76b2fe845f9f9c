// The steps of a season that `Landscape.advance` calls on. `scatter` also germinates its seed here.
part of landscape

// Whether one of the standing plants is on soil within its range of wetness.
fn Landscape.suits(self, plant: Plant) -> Bool {
  not @is_ground_changed or @species[plant.species].objection(@ground, plant.position) is none
}

// Returns a seedling for each seed that's on suitable ground. The caller adds them to the plants.
fn Landscape.germinate(edit self, seeds: [Seed], edit rng: random.Rng) -> List<Plant> {
  claim identical(self, Landscape { ..old self, next_id: @next_id })
  claim @gave_new_ids(old self, result)
  claim are_sprouts_of(result, seeds, @species, @ground)
  claim every plant in result { is_well_rooted(plant, @species, @ground) }
  claim every plant in result { is_seedling(plant, @species) }

  var seedlings = List<Plant>()
  for seed in seeds {
    habits = @species[seed.species]
    if habits.objection(@ground, seed.position) is not none { continue }
    seedlings.push(sprout(@next_id, seed.species, habits, seed.position, edit rng))
    @next_id += 1
  }

  seedlings
}

// Whether a plant stands on soil, and is under stress only if that soil is wrong for it.
spec fn has_felt_its_soil(plant: Plant, species: [Species], ground: Ground) -> Bool {
  ground.cell_at(plant.position) is some(:soil(_))
    and (plant.stress == 0 or not is_well_rooted(plant, species, ground))
}

// Separates the survivors from the dead.
fn thin(plants: [Plant], species: [Species], ground: Ground) -> (List<Plant>, List<Death>) {
  proved require every plant in plants { has_felt_its_soil(plant, species, ground) }
  claim is_permutation(roll(result.0) + roll_of_dead(result.1), roll(plants))
  claim is_permutation(result.0 + dead_plants(result.1), plants)
  claim if is_in_id_order(plants) { is_in_id_order(result.0) }
  claim every plant in result.0 { can_live(plant, species) and plants.has(plant) }
  claim every death in result.1 { died_naturally(death, species, ground) }

  var survivors = List<Plant>(), deaths = List<Death>()
  for plant in plants {
    match plant.fate(species[plant.species], ground) {
      some(cause) => deaths.push(Death { plant, cause })
      none => survivors.push(plant)
    }
  }

  (survivors, deaths)
}
