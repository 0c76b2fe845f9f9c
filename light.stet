// Shares out the light among the plants that stand together in a season.
//
// The spec functions here state the rule in the fields that a user sees. They don't call
// `Plant.crown` or `Crown.cover_from`, since they're what checks those.
part proofs/light

import ./canopy { light_among, light_on_each, total_cover }
import ./crown { Crown, light_through, overlap, overlaps }
import ./id_order { is_in_id_order }
import ./plant { Plant }

// Gives each plant the light that it gets among the others.
pub fn share_light(edit plants: [Plant]) {
  proved require is_in_id_order(plants)
  claim plants.size == (old plants).size
  claim every at, plant in old plants { plants[at] == Plant { ..plant, light: plants[at].light } }
  claim has_fair_light(plants)

  spec crowns = plants.map(plant => plant.crown())
  lights = light_on_each(plants.map(plant => plant.crown()))
  for at, edit plant in plants { plant.light = lights[at] }
  prove crowns == plants.map(disk)
  prove every at in 0..plants.size {
    cover_on(plants[at], plants) == total_cover(crowns[at], crowns.without(at))
  } by {
    covers_agree(plants, at)
  }
}

// Whether each of these plants has just the light that the others leave it.
pub spec fn has_fair_light(standing: [Plant]) -> Bool {
  every plant in standing {
    plant.light == light_through(cover_on(plant, standing), plant.crown_radius)
  }
}

spec fn cover_on(plant: Plant, standing: [Plant]) -> Int {
  standing.sum(other => loss_to(plant, other))
}

// The shorter plant bears both halves of an overlap, and equals bear one each.
spec fn loss_to(plant: Plant, other: Plant) -> Int {
  if other.id == plant.id or other.height < plant.height { return 0 }
  halves = if other.height == plant.height { 1 } else { 2 }
  halves * overlap(disk(plant), disk(other))
}

spec fn disk(plant: Plant) -> Crown {
  Crown { center: plant.position, radius: plant.crown_radius, height: plant.height }
}

// Whether the plants that have full light are just those with no crown over or level with theirs.
pub spec fn only_the_overtopped_lose(standing: [Plant]) -> Bool {
  every plant in standing {
    (plant.light < 100) == any other in standing { can_shade(other, plant) }
  }
}

spec fn can_shade(other: Plant, plant: Plant) -> Bool {
  other.id != plant.id and other.height >= plant.height and overlaps(disk(plant), disk(other))
}
