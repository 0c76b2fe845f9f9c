// Takes the plants that a clearing or a change to the ground kills out of the list of the living,
// and reports their deaths. Each job has two ways to find them, which differ only in speed.
part proofs/removal

import ./area { Area }
import ./ground { Ground }
import ./id_order { is_in_id_order }
import ./plant { Cause, Plant, is_forbidden }
import ./rectangle { Rectangle }
import ./report { Death, Report, dead_plants, roll, roll_ignores_order, roll_of_dead }
import ./stems { StemIndex, is_worth_searching }

// Removes the plants whose stems are in an area.
pub fn fell(edit plants: List<Plant>, area: Area) -> Report {
  claim result.accounts_for(old plants, plants) and result.seedlings.is_empty()
  claim plants == (old plants).filter(plant => not area.has(plant.position))
  claim dead_plants(result.deaths) == (old plants).filter(plant => area.has(plant.position))
  claim every death in result.deaths { death.cause == :cleared }

  if area.is_long_path() {
    stems = area.select(plants.map(plant => plant.position))
    kill_where(edit plants, :cleared, plant => stems.has(plant.position))
  } else {
    kill_where(edit plants, :cleared, plant => area.has(plant.position))
  }
}

// Removes the plants on forbidden ground, all of which are within `bounds`. The last two parameters
// are for rebuilding the index.
pub fn uproot(
  edit plants: List<Plant>,
  ground: Ground,
  bounds: Rectangle,
  edit index: StemIndex,
  away: Map<Int, Plant>,
  next_id: Int,
) -> Report {
  proved require is_in_id_order(plants), index.is_right_for(plants, away, next_id)
  proved require every plant in plants {
    if is_forbidden(plant, ground) { bounds.has(plant.position) }
  }

  claim result.accounts_for(old plants, plants) and result.seedlings.is_empty()
  claim plants == (old plants).filter(plant => not is_forbidden(plant, ground))
  claim dead_plants(result.deaths) == (old plants).filter(plant => is_forbidden(plant, ground))
  claim every death in result.deaths { death.cause == :uprooted }
  claim index.is_right_for(old plants, away, next_id)

  if is_worth_searching(bounds, ground) {
    index.refresh(plants, away, next_id, ground)
    uproot_among(edit plants, index.search(plants, bounds), ground)
  } else {
    kill_where(edit plants, :uprooted, plant => is_forbidden(plant, ground))
  }
}

// Asks about each plant only once, since that's most of the work.
fn kill_where(edit plants: List<Plant>, cause: Cause, is_doomed: pure fn(Plant) -> Bool) -> Report {
  claim result.accounts_for(old plants, plants) and result.seedlings.is_empty()
  claim plants == (old plants).filter(plant => not is_doomed(plant))
  claim dead_plants(result.deaths) == (old plants).filter(plant => is_doomed(plant))
  claim every death in result.deaths { death.cause == cause and is_doomed(death.plant) }

  var survivors = List<Plant>(), deaths = List<Death>()
  for plant in plants {
    if is_doomed(plant) { deaths.push(Death { plant, cause }) } else { survivors.push(plant) }
  }

  prove roll_of_dead(deaths) == roll(dead_plants(deaths))
  proof roll_ignores_order(survivors, dead_plants(deaths), plants)
  plants = survivors
  Report { deaths }
}

// Removes the plants on forbidden ground, all of which are among these ids. The survivors between
// them are moved in whole runs, which is several times as fast as `retain`.
fn uproot_among(edit plants: List<Plant>, ids: [Int], ground: Ground) -> Report {
  proved require is_in_id_order(plants), ids.is_sorted()
  proved require every plant in plants {
    if is_forbidden(plant, ground) { ids.has(plant.id) }
  }

  claim result.accounts_for(old plants, plants) and result.seedlings.is_empty()
  claim plants == (old plants).filter(plant => not is_forbidden(plant, ground))
  claim dead_plants(result.deaths) == (old plants).filter(plant => is_forbidden(plant, ground))
  claim every death in result.deaths { death.cause == :uprooted }

  var removed = List<Plant>(), done = 0
  for step, id in ids {
    invariant plants[done..] == (old plants)[done..]
    invariant removed == (old plants)[..done].filter(plant => is_forbidden(plant, ground))
    invariant plants[..done - removed.size]
      == (old plants)[..done].filter(plant => not is_forbidden(plant, ground))
    invariant every plant in (old plants)[done..] {
      if is_forbidden(plant, ground) { ids[step..].has(plant.id) }
    }

    at = done + plants[done..].partition_point(plant => plant.id < id)
    if at == plants.size or not is_forbidden(plants[at], ground) { continue }
    proof survivors_add_up(old plants, done, at, ground)
    move_back(edit plants, done, at, removed.size)
    removed.push(plants[at])
    done = at + 1
  }

  proof survivors_add_up(old plants, done, plants.size, ground)
  move_back(edit plants, done, plants.size, removed.size)
  plants.truncate(plants.size - removed.size)
  deaths = removed.map(plant => Death { plant, cause: :uprooted })
  proof uprooting_is_accounted_for(old plants, plants, deaths, ground)
  Report { deaths }
}

fn move_back(edit plants: [Plant], start: Int, end: Int, gap: Int) {
  require 0 <= gap <= start <= end <= plants.size
  claim plants[..end - gap] == (old plants)[..start - gap] + (old plants)[start..end]
  claim plants[end..] == (old plants)[end..]

  if gap > 0 { plants.copy_items(start, start - gap, end - start) }
}
