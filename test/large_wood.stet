// Runs a wood of more than a million plants, which the other tests come nowhere near. It checks
// what no claim does: that nothing panics or takes quadratic time at that size, and that the number
// of seeds is right.
import random
import thicket { Area, Ground, Landscape, Point, Species }
import ./common { instant_tree }

const width = 5_000_000

// Its seeds fall at its stem, so none is lost off the map.
const tree = Species { ..instant_tree, seed_range: 0 }

fn ensure(holds: Bool, what: Str) {
  if not holds { panic("it isn't true that {what}") }
}

fn main() {
  var land = Landscape(Ground(1, width, [:soil(50)]), [tree]), rng = random.new(1)
  land.scatter(0, 1_100_000, edit rng)
  ensure(land.count(0) == 1_100_000, "every seed took root")

  for _ in 0..2 {
    before = land.count(0)
    expected = land.plants.sum(plant => plant.light) / 200
    report = land.advance(edit rng)

    // That margin is about six standard deviations.
    ensure((report.seedlings.size - expected).abs() < 3_000, "plants seed by their light")
    ensure(land.count(0) == before + report.seedlings.size - report.deaths.size, "counts balance")
    ensure(report.deaths.any(death => death.cause == :shade), "a crowded wood is thinned")
  }

  standing = land.count(0)
  report = land.clear(Area.rectangle(Point { x: 0, y: 0 }, Point { x: width, y: width }))
  ensure(report.deaths.size == standing and land.plants.is_empty(), "every plant was felled")

  returned = land.put_back(report).seedlings
  ensure(returned.size == standing and land.plants == returned, "every plant was put back")
}
