// Ids rise in the order that plants take root, and that's the order of every list of living plants.
import ./plant { Plant }

pub spec fn is_in_id_order(plants: [Plant]) -> Bool {
  every later in 0..plants.size {
    every earlier in 0..later { plants[earlier].id < plants[later].id }
  }
}

pub fn sort_by_id(edit plants: [Plant]) {
  proved require plants.all_distinct(plant => plant.id)
  claim is_in_id_order(plants) and is_permutation(plants, old plants)

  plants.sort_by_int(plant => plant.id)
}
