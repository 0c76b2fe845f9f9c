// Rules about several calls in a row. Each function makes the real calls, and claims their outcome.
import ./geometry { Area }
import ./landscape { Landscape }

// Clearing an area and putting it straight back leaves the landscape as it was, down to the next id
// that it will give.
pub fn clear_and_put_back(edit land: Landscape, area: Area) {
  claim identical(land, old land)

  spec before = land.plants
  report = land.clear(area)
  prove every plant in before {
    land.plants.has(plant) or any death in report.deaths { death.plant == plant }
  }

  prove every death in report.deaths { before.has(death.plant) }
  land.put_back(report)
  prove every plant in land.plants { before.has(plant) }
  prove every plant in before {
    any other in land.plants { other.id == plant.id }
  }

  prove every plant in before { land.plants.has(plant) }
  proof same_members_sorted(land.plants, before, (a, b) => a.id < b.id)
}
