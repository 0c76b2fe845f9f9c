// Grows a wood along a stream, fells part of it, and watches it grow back. Then it lays a road and
// lets a flood pass. It prints a census at each stage, and draws the stages in wood.svg.
import io
import markup
import random
import thicket { Area, Cell, Death, Ground, Landscape, Point, Species }
import ./picture

const meter = 1_000

// Birch is quick to reach a gap, and beech can wait in the shade until it takes the gap over. Alder
// has the banks, and pine has the ridge that's too dry for the others. Birch can outlast a
// flood of three years, and beech only one.
const birch = Species {
  name: "birch",
  growth: 1_000,
  full_height: 18 * meter,
  full_crown_radius: 3_500,
  seeds_per_season: 0.8,
  seed_range: 90 * meter,
  lifespan: 60,
  shade_tolerance: 30,
  driest: 35,
  wettest: 75,
  endurance: 3,
}

const beech = Species {
  name: "beech",
  growth: 500,
  full_height: 32 * meter,
  full_crown_radius: 6_500,
  seeds_per_season: 0.5,
  seed_range: 25 * meter,
  lifespan: 180,
  shade_tolerance: 85,
  driest: 42,
  wettest: 65,
  endurance: 1,
}

const alder = Species {
  name: "alder",
  growth: 700,
  full_height: 20 * meter,
  full_crown_radius: 4 * meter,
  seeds_per_season: 0.6,
  seed_range: 25 * meter,
  lifespan: 80,
  shade_tolerance: 50,
  driest: 65,
}

const pine = Species {
  name: "pine",
  growth: 450,
  full_height: 25 * meter,
  full_crown_radius: 4 * meter,
  seeds_per_season: 0.12,
  seed_range: 30 * meter,
  lifespan: 150,
  shade_tolerance: 30,
  driest: 4,
  wettest: 45,
}

// A map of 240 m by 180 m, in cells of 2 m, that gets drier away from a winding stream.
fn valley() -> Ground {
  columns = 120
  cells = List.filled_by(columns * 90, at => {
    (column, row) = (F64(at % columns), F64(at / columns))
    from_stream = (column - 28.0 - 9.0 * (row / 13.0).sin()).abs()
    if from_stream < 2.5 { return Cell.forbidden }

    hummocks = 7.0 * (column / 8.0).sin() * (row / 10.0).cos()
    wetness =
      62.0 + 45.0 * (-from_stream / 7.0).exp() - from_stream * from_stream / 140.0 + hummocks
    Cell.soil(wetness.to_int_clamped(0, 100))
  })

  Ground(columns, 2 * meter, cells) catch e { panic("the valley's size is fixed, but {e}") }
}

// The points are in meters.
fn path(points: [(Int, Int)], radius: Int) -> Area {
  :path(points.map(((x, y)) => Point { x: x * meter, y: y * meter }), radius)
}

// Gives each cell of soil the wetness that it had on an earlier map. An opposite shift wouldn't do,
// since the banks stopped at 100 and would end up drier than they began.
fn drain(edit land: Landscape, before: Ground) {
  for y in 0..before.depth() by 2 * meter {
    for x in 0..before.width() by 2 * meter {
      if before.cell_at(Point { x, y }) is some(:soil(wetness)) {
        land.change_ground(Area.circle(Point { x, y }, 0), :soil(wetness))
      }
    }
  }
}

// Returns the deaths in those seasons.
fn run(edit land: Landscape, seasons: Int, edit rng: random.Rng) -> ignorable List<Death> {
  var deaths = List<Death>()
  for _ in 0..seasons { deaths.extend(land.advance(edit rng).deaths) }
  deaths
}

fn record_stage(title: Str, land: Landscape) -> Html {
  counts = List.filled_by(land.species.size, at => "{land.count(at)} {land.species[at].name}")
  Console.print("{title}: {counts.join(", ")}")
  picture.panel(title, land, first_map: valley())
}

fn main() {
  var rng = random.new(1)
  var land = Landscape(valley(), [birch, beech, alder, pine])
  for species in 0..land.species.size { land.scatter(species, 40, edit rng) }

  run(edit land, 35, edit rng)
  young = record_stage("After 35 years", land)

  run(edit land, 215, edit rng)
  mature = record_stage("After 250 years", land)

  report = land.clear(Area.circle(Point { x: 125 * meter, y: 90 * meter }, 45 * meter))
  felled = record_stage("After felling {report.deaths.size}", land)

  run(edit land, 30, edit rng)
  regrown = record_stage("30 years later", land)

  road = path([(130, -10), (140, 40), (185, 75), (180, 130), (210, 190)], 4 * meter)
  uprooted = land.change_ground(road, :forbid).deaths
  paved = record_stage("After a road uproots {uprooted.size}", land)

  before_flood = land.ground
  land.change_ground(
    path([(56, 0), (74, 40), (56, 82), (38, 122), (66, 180)], 60 * meter),
    :shift(20),
  )
  run(edit land, 1, edit rng)
  stressed = land.plants.count(plant => plant.stress > 0)
  flooded = record_stage("A year into a flood, with {stressed} under stress", land)

  drowned = run(edit land, 2, edit rng).count(death => death.cause == :drowning)
  drain(edit land, before_flood)
  run(edit land, 1, edit rng)
  drained = record_stage("After the flood drowns {drowned} in three years", land)

  run(edit land, 30, edit rng)
  recovered = record_stage("30 years after the flood", land)

  stages = [young, mature, felled, regrown, paved, flooded, drained, recovered]
  io.save("wood.svg", picture.sheet(stages, land).xml())
}
