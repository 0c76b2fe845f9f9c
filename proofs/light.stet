// Why the search gives fair light, and why fair light spares the taller plant.
part of light

pub proof fn fair_light_spares_the_taller(standing: [Plant]) {
  require has_fair_light(standing)
  claim only_the_overtopped_lose(standing)

  prove every plant in standing {
    (plant.light < 100) == any other in standing { can_shade(other, plant) }
  } by {
    cover_needs_a_crown(plant, standing)
  }
}

pub proof fn fair_light_ignores_order(a: [Plant], b: [Plant]) {
  require is_permutation(a, b), has_fair_light(b)
  claim has_fair_light(a)

  // A plant's cover is a sum, which is the same in any order.
  prove every plant in a { cover_on(plant, a) == cover_on(plant, b) } by {
    permutation_sum(a, b, other => loss_to(plant, other))
  }
}

proof fn cover_needs_a_crown(plant: Plant, standing: [Plant]) {
  claim cover_on(plant, standing) >= 0
  claim (cover_on(plant, standing) > 0) == any other in standing { can_shade(other, plant) }
}

// The search leaves a crown out by its place in the list, and the rule leaves it out by its id.
proof fn covers_agree(plants: [Plant], at: Int) {
  require is_in_id_order(plants), 0 <= at < plants.size
  claim cover_on(plants[at], plants) == total_cover(disk(plants[at]), plants.map(disk).without(at))

  covers_agree_on_others(plants[at], plants[..at])
  covers_agree_on_others(plants[at], plants[at + 1..])
}

proof fn covers_agree_on_others(plant: Plant, others: [Plant]) {
  require every other in others { other.id != plant.id }
  claim cover_on(plant, others) == total_cover(disk(plant), others.map(disk))
}
