// The plants that have been felled and not put back, by id, each as it was when it was felled.
part proofs/away

import ./ground { Ground }
import ./plant { Plant, is_forbidden }
import ./report { Death, Report, dead_plants }

// Adds the plants that a clearing has just felled.
pub fn send_away(edit away: Map<Int, Plant>, deaths: [Death]) {
  proved require deaths.all_distinct(death => death.plant.id)
  proved require every death in deaths { not away.has(death.plant.id) }
  claim every id: Int {
    every plant: Plant {
      (away.get(id) == plant)
        == ((old away).get(id) == plant or (id == plant.id and dead_plants(deaths).has(plant)))
    }
  }

  claim keeps_places(old away, away)

  away.reserve(deaths.size)
  for death in deaths { away[death.plant.id] = death.plant }
}

// Removes and returns the plants that a report brings back, in the report's order.
pub fn take_back(edit away: Map<Int, Plant>, report: Report, ground: Ground) -> List<Plant> {
  proved require every _, plant in away { ground.cell_at(plant.position) is not none }
  claim result.all_distinct(plant => plant.id)
  claim every plant: Plant {
    result.has(plant) == would_return(plant, report, old away, ground)
  }

  claim every id: Int {
    away.get(id) == if result.any(plant => plant.id == id) { none } else { (old away).get(id) }
  }

  claim keeps_places(old away, away)

  var returning = List<Plant>()
  for at, Death { plant, cause } in report.deaths {
    invariant returning.all_distinct(each => each.id)
    invariant every each in returning { would_return(each, report, old away, ground) }
    invariant every done in report.deaths[..at] {
      if done.cause == :cleared and would_return(done.plant, report, old away, ground) {
        not away.has(done.plant.id)
      }
    }

    invariant every id: Int {
      away.get(id) == if returning.any(each => each.id == id) { none } else { (old away).get(id) }
    }

    invariant keeps_places(old away, away)

    if cause != :cleared or away.get(plant.id) != plant or is_forbidden(plant, ground) { continue }
    away.swap_remove(plant.id)
    returning.push(plant)
  }

  // Otherwise a large clearing would go on taking memory long after it was undone.
  if returning.size > away.size { away.shrink_to_fit() }
  returning
}

// Whether a report records a plant as cleared just as it was last felled, and its cell is soil.
pub spec fn would_return(
  plant: Plant,
  report: Report,
  away: Map<Int, Plant>,
  ground: Ground,
) -> Bool {
  report.deaths.has(Death { plant, cause: :cleared })
    and away.get(plant.id) == plant
    and ground.cell_at(plant.position) is some(:soil(_))
}

// Whether the entries that both maps have are in the same places, as far as the shorter one goes.
// No user can see that order, but it's part of being the very same landscape after an undo.
pub spec fn keeps_places(before: Map<Int, Plant>, after: Map<Int, Plant>) -> Bool {
  every at in 0..min(before.size, after.size) {
    if after.has(before.key_at(at)) { after.key_at(at) == before.key_at(at) }
  }
}
