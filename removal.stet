// Takes the plants that a user's edit kills out of the list of the living.
part proofs/removal

import ./ground { Ground }
import ./id_order { is_in_id_order }
import ./plant { Cause, Plant, is_forbidden }
import ./report { Death, Report, dead_plants, roll, roll_ignores_order, roll_of_dead }

// Asks about each plant only once, since that's most of the work.
pub fn kill_where(
  edit plants: List<Plant>,
  cause: Cause,
  is_doomed: pure fn(Plant) -> Bool,
) -> Report {
  claim result.accounts_for(old plants, plants) and result.seedlings.is_empty()
  claim plants == (old plants).filter(plant => not is_doomed(plant))
  claim dead_plants(result.deaths) == (old plants).filter(plant => is_doomed(plant))
  claim every death in result.deaths { death.cause == cause and is_doomed(death.plant) }

  var survivors = List<Plant>(), deaths = List<Death>()
  for plant in plants {
    if is_doomed(plant) { deaths.push(Death { plant, cause }) } else { survivors.push(plant) }
  }

  prove roll_of_dead(deaths) == roll(dead_plants(deaths))
  proof roll_ignores_order(survivors, dead_plants(deaths), plants)
  plants = survivors
  Report { deaths }
}

// Removes and returns the plants on forbidden ground, all of which are among these ids. The
// survivors between them are moved in whole runs, which is several times as fast as `retain`.
pub fn uproot(edit plants: List<Plant>, ids: [Int], ground: Ground) -> List<Plant> {
  proved require is_in_id_order(plants), ids.is_sorted()
  proved require every plant in plants {
    if is_forbidden(plant, ground) { ids.has(plant.id) }
  }

  claim plants == (old plants).filter(plant => not is_forbidden(plant, ground))
  claim result == (old plants).filter(plant => is_forbidden(plant, ground))

  var removed = List<Plant>(), done = 0
  for step, id in ids {
    invariant plants[done..] == (old plants)[done..]
    invariant removed == (old plants)[..done].filter(plant => is_forbidden(plant, ground))
    invariant plants[..done - removed.size]
      == (old plants)[..done].filter(plant => not is_forbidden(plant, ground))
    invariant every plant in (old plants)[done..] {
      if is_forbidden(plant, ground) { ids[step..].has(plant.id) }
    }

    at = done + plants[done..].partition_point(plant => plant.id < id)
    if at == plants.size or not is_forbidden(plants[at], ground) { continue }
    proof survivors_add_up(old plants, done, at, ground)
    move_back(edit plants, done, at, removed.size)
    removed.push(plants[at])
    done = at + 1
  }

  proof survivors_add_up(old plants, done, plants.size, ground)
  move_back(edit plants, done, plants.size, removed.size)
  plants.truncate(plants.size - removed.size)
  removed
}

fn move_back(edit plants: [Plant], start: Int, end: Int, gap: Int) {
  require 0 <= gap <= start <= end <= plants.size
  claim plants[..end - gap] == (old plants)[..start - gap] + (old plants)[start..end]
  claim plants[end..] == (old plants)[end..]

  if gap > 0 { plants.copy_items(start, start - gap, end - start) }
}
