// Why survivors can be moved in whole runs, and why that loses no plant.
part of removal

proof fn survivors_add_up(plants: [Plant], start: Int, end: Int, ground: Ground) {
  require 0 <= start <= end <= plants.size
  require every plant in plants[start..end] { not is_forbidden(plant, ground) }
  claim plants[..end].filter(plant => is_forbidden(plant, ground))
    == plants[..start].filter(plant => is_forbidden(plant, ground))
  claim plants[..end].filter(plant => not is_forbidden(plant, ground))
    == plants[..start].filter(plant => not is_forbidden(plant, ground)) + plants[start..end]

  prove plants[..end] == plants[..start] + plants[start..end]

  filter_join(plants[..start], plants[start..end], plant => is_forbidden(plant, ground))
  filter_join(plants[..start], plants[start..end], plant => not is_forbidden(plant, ground))
}

proof fn uprooting_is_accounted_for(
  before: [Plant],
  after: [Plant],
  deaths: [Death],
  ground: Ground,
) {
  require after == before.filter(plant => not is_forbidden(plant, ground))
  require dead_plants(deaths) == before.filter(plant => is_forbidden(plant, ground))
  claim is_permutation(roll(after) + roll_of_dead(deaths), roll(before))

  prove roll_of_dead(deaths) == roll(dead_plants(deaths))

  permutation_partition(
    before,
    plant => is_forbidden(plant, ground),
    plant => not is_forbidden(plant, ground),
  )

  // The survivors and the dead together are the earlier plants in another order.
  roll_ignores_order(after, dead_plants(deaths), before)
}
