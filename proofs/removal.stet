// Why survivors can be moved in whole runs.
part of removal

proof fn survivors_add_up(plants: [Plant], start: Int, end: Int, ground: Ground) {
  require 0 <= start <= end <= plants.size
  require every plant in plants[start..end] { not is_forbidden(plant, ground) }
  claim plants[..end].filter(plant => is_forbidden(plant, ground))
    == plants[..start].filter(plant => is_forbidden(plant, ground))
  claim plants[..end].filter(plant => not is_forbidden(plant, ground))
    == plants[..start].filter(plant => not is_forbidden(plant, ground)) + plants[start..end]

  prove plants[..end] == plants[..start] + plants[start..end]

  filter_join(plants[..start], plants[start..end], plant => is_forbidden(plant, ground))
  filter_join(plants[..start], plants[start..end], plant => not is_forbidden(plant, ground))
}
