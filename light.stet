// Shares out the light among the plants that stand together in a season.
//
// The spec functions here state the rule in the fields that a user sees. They don't call
// `Plant.crown` or `Crown.cover_from`, since they're what checks those.
import ./canopy { light_among, light_on_each, total_cover }
import ./crown { Crown, light_through, overlap, overlaps }
import ./plant { Plant, is_in_id_order }

// Gives each plant the light that it gets among the others.
pub fn share_light(edit plants: [Plant]) {
  proved require is_in_id_order(plants)
  claim plants.size == (old plants).size
  claim every at, plant in old plants { plants[at] == Plant { ..plant, light: plants[at].light } }
  claim has_fair_light(plants)

  spec crowns = plants.map(plant => plant.crown())
  lights = light_on_each(plants.map(plant => plant.crown()))
  for at, edit plant in plants { plant.light = lights[at] }
  prove crowns == plants.map(disk)
  prove every at in 0..plants.size {
    cover_on(plants[at], plants) == total_cover(crowns[at], crowns.without(at))
  } by {
    covers_agree(plants, at)
  }
}

// Whether each of these plants has just the light that the others leave it.
pub spec fn has_fair_light(standing: [Plant]) -> Bool {
  every plant in standing {
    plant.light == light_through(cover_on(plant, standing), plant.crown_radius)
  }
}

spec fn cover_on(plant: Plant, standing: [Plant]) -> Int {
  standing.sum(other => loss_to(plant, other))
}

// The shorter plant bears both halves of an overlap, and equals bear one each.
spec fn loss_to(plant: Plant, other: Plant) -> Int {
  if other.id == plant.id or other.height < plant.height { return 0 }
  halves = if other.height == plant.height { 1 } else { 2 }
  halves * overlap(disk(plant), disk(other))
}

spec fn disk(plant: Plant) -> Crown {
  Crown { center: plant.position, radius: plant.crown_radius, height: plant.height }
}

// Whether the plants that have full light are just those with no crown over or level with theirs.
pub spec fn only_the_overtopped_lose(standing: [Plant]) -> Bool {
  every plant in standing {
    (plant.light < 100) == any other in standing { can_shade(other, plant) }
  }
}

spec fn can_shade(other: Plant, plant: Plant) -> Bool {
  other.id != plant.id and other.height >= plant.height and overlaps(disk(plant), disk(other))
}

pub proof fn fair_light_spares_the_taller(standing: [Plant]) {
  require has_fair_light(standing)
  claim only_the_overtopped_lose(standing)

  prove every plant in standing {
    (plant.light < 100) == any other in standing { can_shade(other, plant) }
  } by {
    cover_needs_a_crown(plant, standing)
  }
}

pub proof fn fair_light_ignores_order(a: [Plant], b: [Plant]) {
  require is_permutation(a, b), has_fair_light(b)
  claim has_fair_light(a)

  // A plant's cover is a sum, which is the same in any order.
  prove every plant in a { cover_on(plant, a) == cover_on(plant, b) } by {
    permutation_sum(a, b, other => loss_to(plant, other))
  }
}

proof fn cover_needs_a_crown(plant: Plant, standing: [Plant]) {
  claim cover_on(plant, standing) >= 0
  claim (cover_on(plant, standing) > 0) == any other in standing { can_shade(other, plant) }
}

// The search leaves a crown out by its place in the list, and the rule leaves it out by its id.
proof fn covers_agree(plants: [Plant], at: Int) {
  require is_in_id_order(plants), 0 <= at < plants.size
  claim cover_on(plants[at], plants) == total_cover(disk(plants[at]), plants.map(disk).without(at))

  covers_agree_on_others(plants[at], plants[..at])
  covers_agree_on_others(plants[at], plants[at + 1..])
}

proof fn covers_agree_on_others(plant: Plant, others: [Plant]) {
  require every other in others { other.id != plant.id }
  claim cover_on(plant, others) == total_cover(disk(plant), others.map(disk))
}
