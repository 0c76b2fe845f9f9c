// Runs random landscapes through the public calls, and checks every step against a plain model of
// the rules. The model uses none of the package's own arithmetic.
import math { pi }
import random
import thicket {
  Area, Cause, Cell, Death, Ground, GroundChange, Landscape, Plant, Point, Report, Species,
}
import /textbook { line_reaches_rectangle }

// The map is 4 by 3 cells of 2 m.
const columns = 4
const rows = 3
const cell_size = 2_000

// It's in decimeters, and may be off the map.
data Spot { x: Int, y: Int } where -10 <= x <= 90 and -10 <= y <= 70

type Kind = Int where 0 <= it < 3
type Few = Int where 0 <= it <= 12
type Shape = circle(Spot, Few) | rectangle(Spot, Spot) | path(List<Spot>, Few)

type Step =
  | plant(Kind, Spot)
  | scatter(Kind, Few)
  | advance(Few)
  | clear(Shape)
  | change(Shape, GroundChange)
  | put_back(reports_ago: Few)
  | put_back_mixture(seed: Int)
  | fell_a_copy(seasons: Few)

const everywhere = Shape.rectangle(Spot { x: 0, y: 0 }, Spot { x: 80, y: 60 })

fn Spot.point(self) -> Point { Point { x: @x * 100, y: @y * 100 } }

fn Shape.area(self) -> Area {
  match self {
    :circle(center, radius) => :circle(center.point(), radius * 100)
    :rectangle(a, b) => :rectangle(a.point(), b.point())
    :path(spots, radius) => :path(spots.map(spot => spot.point()), radius * 100)
  }
}

// Whether an area has any part of the square that starts at `low` and has this many millimeters on
// a side.
fn reaches(area: Area, low: Point, size: Int) -> Bool {
  high = Point { x: low.x + size - 1, y: low.y + size - 1 }
  match area {
    :circle(center, radius) => line_reaches_rectangle(center, center, radius, low, high)
    :rectangle(a, b) => not (max(a.x, b.x) < low.x
      or min(a.x, b.x) > high.x
      or max(a.y, b.y) < low.y
      or min(a.y, b.y) > high.y)
    :path([only], radius) => line_reaches_rectangle(only, only, radius, low, high)
    :path(points, radius) => {
      for at in 1..points.size {
        if line_reaches_rectangle(points[at - 1], points[at], radius, low, high) { return true }
      }

      false
    }
  }
}

fn random_species(edit rng: random.Rng) -> Species {
  Species {
    name: "any",
    growth: rng.between(500, 2_500),
    full_height: 2_000,  // This is the same for all, so that there are ties.
    full_crown_radius: rng.between(1_000, 2_000),
    seeds_per_season: 2.0 * rng.float(),
    seed_range: rng.between(0, 4_000),
    lifespan: rng.between(1, 12),
    shade_tolerance: rng.between(0, 10) * 10,
    driest: rng.between(0, 4) * 10,
    wettest: rng.between(6, 10) * 10,
    endurance: rng.below(4),
  }
}

fn random_cell(edit rng: random.Rng) -> Cell {
  if rng.chance(0.2) { :forbidden } else { :soil(rng.between(0, 10) * 10) }
}

fn corner_of(at: Int) -> Point {
  Point { x: at % columns * cell_size, y: at / columns * cell_size }
}

fn cell_under(cells: [Cell], plant: Plant) -> Cell {
  cells[plant.position.y / cell_size * columns + plant.position.x / cell_size]
}

fn changed(cell: Cell, change: GroundChange) -> Cell {
  match (change, cell) {
    (:soil(wetness), _) => :soil(wetness)
    (:shift(amount), :soil(wetness)) => :soil(min(max(wetness + amount, 0), 100))
    else => :forbidden
  }
}

fn suits(cells: [Cell], habits: Species, point: Point) -> Bool {
  if point.x < 0 or point.y < 0 { return false }
  (column, row) = (point.x / cell_size, point.y / cell_size)
  if column >= columns or row >= rows { return false }
  cells[row * columns + column] is :soil(wetness) and habits.driest <= wetness <= habits.wettest
}

fn distance(a: Point, b: Point) -> F64 { (F64(a.x - b.x).powi(2) + F64(a.y - b.y).powi(2)).sqrt() }

// The textbook formula, as two sectors less a kite.
fn common_area(a: Plant, b: Plant) -> F64 {
  (r, s, d) = (F64(a.crown_radius), F64(b.crown_radius), distance(a.position, b.position))
  if d >= r + s { return 0.0 }
  if d <= (r - s).abs() { return pi * min(r, s).powi(2) }
  kite = ((r + s - d) * (d + r - s) * (d - r + s) * (d + r + s)).sqrt() / 2.0
  r * r * ((d * d + r * r - s * s) / (2.0 * d * r)).acos()
    + s * s * ((d * d + s * s - r * r) / (2.0 * d * s)).acos()
    - kite
}

fn exact_light(plant: Plant, standing: [Plant]) -> F64 {
  var shaded = 0.0
  for other in standing {
    if other.id == plant.id or other.height < plant.height { continue }
    shaded += common_area(plant, other) * if other.height == plant.height { 0.5 } else { 1.0 }
  }

  layers = shaded / (pi * F64(plant.crown_radius).powi(2))
  100.0 * 0.25.pow(layers.floor()) * (1.0 - 0.75 * (layers - layers.floor()))
}

fn a_season_older(plant: Plant, habits: Species, cells: [Cell]) -> Plant {
  if not suits(cells, habits, plant.position) {
    return Plant { ..plant, age: plant.age + 1, stress: plant.stress + 1 }
  }

  gain = ((habits.growth * plant.vigor).ceil_div(100) * plant.light).ceil_div(100)
  height = min(plant.height + gain, (habits.full_height * plant.vigor).ceil_div(100))
  crown_radius = (habits.full_crown_radius * height).ceil_div(habits.full_height)
  Plant { ..plant, height, crown_radius, age: plant.age + 1, stress: 0 }
}

fn check_season(before: Landscape, report: Report, after: Landscape, cells: [Cell]) {
  for seedling in report.seedlings {
    habits = before.species[seedling.species]
    expect before.plants.any(parent => {
      parent.species == seedling.species
        and suits(cells, habits, parent.position)
        and parent.height * 2 >= habits.full_height
        and distance(parent.position, seedling.position) <= F64(habits.seed_range)
    })
  }

  older = before.plants.map(plant => a_season_older(plant, before.species[plant.species], cells))
  standing = older + report.seedlings
  found = (after.plants + report.deaths.map(death => death.plant)).sorted_by(plant => plant.id)
  expect found.size == standing.size
  for at, plant in found {
    expect plant == Plant { ..standing[at], light: plant.light }

    // Light is rounded down to a whole percent, after each overlap has been rounded up a little.
    exact = exact_light(plant, standing)
    expect exact - 1.05 < F64(plant.light) <= exact + 1e-6

    habits = before.species[plant.species]
    cause = report.deaths.first_where(death => death.plant.id == plant.id)?.cause
    if plant.age >= plant.lifespan {
      expect cause == :old_age and plant.age <= habits.lifespan
    } else if plant.stress > habits.endurance {
      expect cell_under(cells, plant) is :soil(wetness)
        and cause == if wetness > habits.wettest { Cause.drowning } else { Cause.drought }
    } else if 100 - plant.light > habits.shade_tolerance {
      expect cause == :shade
    } else {
      expect cause is none
    }
  }
}

// Checks what has to hold after a change of any kind.
fn check_counts_and_map(before: Landscape, report: Report, after: Landscape, cells: [Cell]) {
  for kind in 0..3 {
    expected = before.count(kind) + report.seedling_count(kind) - report.death_count(kind)
    expect after.count(kind) == expected
    expect after.plants.count(plant => plant.species == kind) == expected
  }

  expect after.plants.map(plant => plant.id).is_sorted()
  for at, cell in cells { expect after.ground.cell_at(corner_of(at)) == cell }
}

// Checks that these plants are newly sprouted, each on soil that suits its species.
fn check_rooting(seedlings: [Plant], species: [Species], cells: [Cell]) {
  for plant in seedlings {
    expect plant.age == 0 and plant.stress == 0
    expect suits(cells, species[plant.species], plant.position)
  }
}

data History {
  // The reports of clearings and changes to the ground, including those that copies made.
  reports: List<Report> = [],
  // The plants that this landscape has felled, until each felling is undone.
  fellings: List<Plant> = [],
}

// Counts back from the latest report, and starts again after the earliest.
fn History.earlier(self, reports_ago: Few) -> Report? {
  if @reports.is_empty() { return none }
  @reports[@reports.size - 1 - reports_ago % @reports.size]
}

// Returns entries from all of the reports, in any order, with some left out and some repeated.
fn History.mixture(self, seed: Int) -> Report {
  var rng = random.new(seed)
  entries = @reports.flat_map(report => report.deaths + report.deaths)
  var deaths = entries.filter(_ => rng.chance(0.5))
  rng.shuffle(edit deaths)
  Report { deaths }
}

// Returns the seedling, or nothing if the ground refused it.
fn check_planting(
  edit land: Landscape,
  kind: Kind,
  point: Point,
  cells: [Cell],
  edit rng: random.Rng,
) -> List<Plant> {
  before = land
  is_suitable = suits(cells, land.species[kind], point)
  seedling = land.plant(kind, point, edit rng) catch _ {
    expect not is_suitable and land.plants == before.plants
    return []
  }

  expect is_suitable and land.plants == before.plants + [seedling]
  [seedling]
}

// Returns the seedlings.
fn check_scattering(
  edit land: Landscape,
  kind: Kind,
  count: Few,
  cells: [Cell],
  edit rng: random.Rng,
) -> List<Plant> {
  before = land
  report = land.scatter(kind, count, edit rng)
  check_counts_and_map(before, report, land, cells)
  check_rooting(report.seedlings, land.species, cells)
  expect land.plants == before.plants + report.seedlings
  expect report.seedling_count(kind) == report.seedlings.size and report.seedlings.size <= count
  report.seedlings
}

// Returns the seedlings of all of the seasons.
fn check_advancing(
  edit land: Landscape,
  seasons: Few,
  cells: [Cell],
  edit rng: random.Rng,
) -> List<Plant> {
  var seedlings = List<Plant>()
  for _ in 0..seasons {
    before = land
    report = land.advance(edit rng)
    check_counts_and_map(before, report, land, cells)
    check_rooting(report.seedlings, land.species, cells)
    check_season(before, report, land, cells)
    seedlings.extend(report.seedlings)
  }

  seedlings
}

fn check_clearing(edit land: Landscape, area: Area, cells: [Cell], edit history: History) {
  before = land
  report = land.clear(area)
  check_counts_and_map(before, report, land, cells)

  felled = before.plants.filter(plant => reaches(area, plant.position, 1))
  expect report == Report { deaths: felled.map(plant => Death { plant, cause: :cleared }) }
  expect land.plants == before.plants.filter(plant => not reaches(area, plant.position, 1))
  history.reports.push(report)
  history.fellings.extend(felled)
}

fn check_changing_ground(
  edit land: Landscape,
  area: Area,
  change: GroundChange,
  edit cells: [Cell],
  edit history: History,
) {
  before = land
  report = land.change_ground(area, change)
  for at, edit cell in cells {
    if reaches(area, corner_of(at), cell_size) { cell = changed(cell, change) }
  }

  check_counts_and_map(before, report, land, cells)

  uprooted = before.plants.filter(plant => cell_under(cells, plant) == :forbidden)
  expect report == Report { deaths: uprooted.map(plant => Death { plant, cause: :uprooted }) }
  expect land.plants == before.plants.filter(plant => cell_under(cells, plant) != :forbidden)
  history.reports.push(report)
}

// Puts a report back, and checks that it undoes just the fellings that it lists, if they're on
// soil.
fn check_putting_back(edit land: Landscape, given: Report, cells: [Cell], edit history: History) {
  before = land
  report = land.put_back(given)
  check_counts_and_map(before, report, land, cells)

  returning = history.fellings.sorted_by(plant => plant.id).filter(plant => {
    given.deaths.has(Death { plant, cause: :cleared }) and cell_under(cells, plant) != :forbidden
  })

  expect report == Report { seedlings: returning }
  expect land.plants.filter(plant => returning.has(plant)) == returning
  expect land.plants.filter(plant => not returning.has(plant)) == before.plants
  history.fellings.retain(plant => not returning.has(plant))
}

// Adds a copy's report to the history. The copy undoes some of the same fellings, and gives the
// next ids to plants of its own.
fn fell_a_copy(
  land: Landscape,
  seasons: Few,
  cells: [Cell],
  edit history: History,
  edit rng: random.Rng,
) {
  var other = copy land, its_history = copy history
  check_putting_back(edit other, history.mixture(seasons), cells, edit its_history)
  _ = check_scattering(edit other, 0, 6, cells, edit rng)
  _ = check_advancing(edit other, seasons % 3, cells, edit rng)
  check_clearing(edit other, everywhere.area(), cells, edit its_history)
  history.reports = its_history.reports
}

// Takes a step, and returns the new plants that it added.
fn take_step(
  edit land: Landscape,
  step: Step,
  edit cells: [Cell],
  edit history: History,
  edit rng: random.Rng,
) -> List<Plant> {
  match step {
    :plant(kind, spot) => return check_planting(edit land, kind, spot.point(), cells, edit rng)
    :scatter(kind, count) => return check_scattering(edit land, kind, count, cells, edit rng)
    :advance(seasons) => return check_advancing(edit land, seasons, cells, edit rng)
    :clear(shape) => check_clearing(edit land, shape.area(), cells, edit history)
    :change(shape, change) =>
      check_changing_ground(edit land, shape.area(), change, edit cells, edit history)
    :put_back(reports_ago) => if history.earlier(reports_ago) is some(report) {
      check_putting_back(edit land, report, cells, edit history)
    }
    :put_back_mixture(seed) =>
      check_putting_back(edit land, history.mixture(seed), cells, edit history)
    :fell_a_copy(seasons) => fell_a_copy(land, seasons, cells, edit history, edit rng)
  }

  []
}

fn play(steps: [Step], seed: Int) -> List<Plant> {
  var rng = random.new(seed), ids = Set<Int>(), history = History {}
  var cells = List.filled_by(columns * rows, _ => random_cell(edit rng))
  species = List.filled_by(3, _ => random_species(edit rng))
  var land = Landscape(Ground(columns, cell_size, cells), species)
  for step in steps {
    for seedling in take_step(edit land, step, edit cells, edit history, edit rng) {
      expect not ids.has(seedling.id)
      ids.add(seedling.id)
    }
  }

  land.plants
}

test "any run of calls follows the model" (steps: List<Step>, seed: Int) {
  set_time_limit(120s)
  _ = play(steps, seed)
}

test "crowded landscapes follow the model, and a seed repeats its landscape" {
  var steps: List<Step> = [:scatter(0, 12), :scatter(1, 12), :scatter(2, 12)]
  steps.extend([
    :advance(12),
    :clear(:rectangle(Spot { x: 0, y: 0 }, Spot { x: 40, y: 40 })),
    :advance(12),
  ])
  seed = each(0..20)
  expect play(steps, seed) == play(steps, seed)
}

test "crowded landscapes follow the model through a flood, a drought and a road" {
  road = Shape.path([Spot { x: -10, y: 5 }, Spot { x: 30, y: 15 }, Spot { x: 50, y: 70 }], 2)
  var steps: List<Step> = [:scatter(0, 12), :scatter(1, 12), :scatter(2, 12), :advance(2)]
  for amount in [40, -90, 50] {
    steps.extend([:change(everywhere, :shift(amount)), :advance(2)])
  }

  steps.extend([
    :change(road, :forbid),
    :advance(2),
    :change(road, :soil(50)),
    :advance(3),
    :clear(road),
  ])
  seed = each(0..20)
  expect play(steps, seed) == play(steps, seed)
}

test "crowded landscapes follow the model when clearings are put back late, and twice" {
  west = Shape.rectangle(Spot { x: 0, y: 0 }, Spot { x: 50, y: 60 })
  road = Shape.path([Spot { x: -10, y: 5 }, Spot { x: 90, y: 5 }], 2)
  var steps: List<Step> = [:scatter(0, 12), :scatter(1, 12), :scatter(2, 12), :advance(1)]
  steps.extend([:clear(west), :advance(2), :change(road, :forbid), :change(west, :shift(30))])
  steps.extend([:put_back(1), :put_back(2), :advance(1), :clear(west), :put_back(0), :put_back(3)])
  steps.extend([:change(road, :soil(50)), :put_back(4), :advance(3)])
  seed = each(0..20)
  expect play(steps, seed) == play(steps, seed)
}

test "crowded landscapes follow the model when old reports and those of copies are mixed in" {
  var steps = List<Step>()
  for round in 0..6 {
    steps.extend([:fell_a_copy(round), :scatter(round % 3, 12), :advance(1), :clear(everywhere)])
    steps.extend([:put_back_mixture(round), :advance(round % 3)])
  }

  _ = play(steps, each(0..20))
}
