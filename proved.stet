// Rules about several calls in a row. Each function makes the real calls, and claims their outcome.
import ./area { Area }
import ./landscape { Landscape, undoing_restores_the_away }

// Clearing an area and putting it straight back leaves the landscape as it was, down to the next id
// that it will give.
pub fn clear_and_put_back(edit land: Landscape, area: Area) {
  claim identical(land, old land)

  spec before = land.plants
  felled = land.clear(area)
  spec cleared = land
  land.put_back(felled)
  proof undoing_restores_the_away(old land, cleared, land)

  // No other plant has come in and no id is missing, and both lists are in order of id.
  prove every plant in land.plants { before.has(plant) }
  prove every plant in before {
    any other in land.plants { other.id == plant.id }
  }

  proof same_members_sorted(land.plants, before, (a, b) => a.id < b.id)
}
