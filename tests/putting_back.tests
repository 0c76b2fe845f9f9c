// Which felled plants can be put back, and how they fare afterward.
import random
import thicket { Area, Cause, Cell, Death, Ground, GroundChange, Landscape, Plant, Report, Species }
import ./plot { at, bare, everywhere, hardy_poplar, middle, poplar, run }

// Three plants of age 5, in the cells on the map's diagonal.
fn three_trees(edit rng: random.Rng, take land: Landscape = bare()) -> Landscape {
  for point in [at(5_000, 5_000), middle, at(25_000, 25_000)] { land.plant(0, point, edit rng) }
  run(edit land, 5, edit rng)
  land
}

test "a plant that's put straight back is as it was, and in its old place" {
  var rng = random.new(1), land = three_trees(edit rng)
  before = land.plants
  felled = land.clear(Area.circle(middle, 1_000))
  expect land.count(0) == 2

  expect land.put_back(felled) == Report { seedlings: [before[1]] } and before[1].age == 5
  expect land.count(0) == 3 and land.plants == before
}

test "a plant doesn't age or grow while it's away" {
  var rng = random.new(1), land = three_trees(edit rng)
  second = land.plants[1]
  felled = land.clear(Area.circle(middle, 1_000))
  run(edit land, 3, edit rng)
  land.put_back(felled)
  expect land.plants.map(plant => plant.age) == [8, 5, 8] and land.plants[1] == second

  land.advance(edit rng)
  expect land.plants.map(plant => plant.age) == [9, 6, 9]
}

test "what grew in the gap stays, and is shaded from the next season on" {
  var land = bare(), rng = random.new(1)
  land.plant(0, middle, edit rng)
  run(edit land, 5, edit rng)
  first = land.plants[0]
  felled = land.clear(Area.circle(middle, 0))
  second = land.plant(0, middle, edit rng)
  land.put_back(felled)
  expect land.plants == [first, second]

  expect land.advance(edit rng).deaths is [Death { cause: :shade, plant: shaded }]
    and (shaded.id, shaded.light) == (second.id, 25)
  expect land.plants.map(plant => (plant.id, plant.light)) == [(first.id, 100)]
}

test "two clearings can be put back in either order" {
  var rng = random.new(1), land = three_trees(edit rng)
  before = land.plants
  third = land.clear(Area.rectangle(at(20_000, 20_000), at(29_999, 29_999)))
  first = land.clear(Area.path([at(0, 5_000), at(9_000, 5_000)], 500))
  expect land.plants == [before[1]]

  for report in each([third, first], [first, third]) { land.put_back(report) }
  expect land.plants == before
}

test "an empty clearing, or a death of old age, brings nothing back" {
  var land = bare(Species { ..poplar, lifespan: 1 }), rng = random.new(1)
  nothing_felled = land.clear(everywhere)
  expect land.put_back(nothing_felled) == Report {} and land.plants.is_empty()

  land.plant(0, middle, edit rng)
  season = land.advance(edit rng)
  expect season.deaths is [Death { cause: :old_age, .. }]
  expect land.put_back(season) == Report {} and land.plants.is_empty()
}

test "a wood that's cleared and put straight back grows as if it hadn't been" {
  var land = bare(Species { ..poplar, seeds_per_season: 2.0, seed_range: 15_000 })
  var rng = random.new(each(0..5))
  land.scatter(0, 20, edit rng)
  run(edit land, 30, edit rng)

  var twin = copy land, twin_rng = copy rng
  felled = twin.clear(Area.rectangle(at(0, 0), at(14_999, 29_999)))
  expect not felled.deaths.is_empty() and not twin.plants.is_empty()
  twin.put_back(felled)
  for _ in 0..20 {
    expect twin.advance(edit twin_rng) == land.advance(edit rng)
    expect twin.plants == land.plants
  }
}

test "a report's seedlings, and its deaths of any other cause, are ignored" {
  var rng = random.new(1), land = three_trees(edit rng)
  seedlings = land.plants
  land.clear(everywhere)
  cause = each(Cause.all.filter(cause => cause != :cleared))
  deaths = seedlings.map(plant => Death { plant, cause })
  expect land.put_back(Report { seedlings, deaths }) == Report {} and land.plants.is_empty()
}

test "a plant that's standing already is left as it is" {
  var rng = random.new(1), land = three_trees(edit rng)
  felled = land.clear(everywhere)
  land.put_back(felled)
  run(edit land, each(0, 2), edit rng)
  before = land.plants
  expect land.put_back(felled) == Report {} and land.plants == before
}

test "joined reports come back in order, and a plant that's in both comes back once" {
  var rng = random.new(1), land = three_trees(edit rng)
  early = land.clear(Area.circle(middle, 0))
  land.put_back(early)
  land.advance(edit rng)
  late = land.clear(everywhere)

  report = land.put_back(Report { deaths: early.deaths + late.deaths })
  expect report.seedlings == land.plants
  expect land.plants.map(plant => (plant.id, plant.age)) == [(0, 6), (1, 6), (2, 6)]
}

test "part of a report brings back just its own plants, and the whole then brings the rest" {
  var rng = random.new(1), land = three_trees(edit rng)
  before = land.plants
  felled = land.clear(everywhere)
  expect land.put_back(Report { deaths: [felled.deaths[2]] }).seedlings == [before[2]]
  expect land.plants == [before[2]]
  expect land.put_back(felled).seedlings == [before[0], before[1]] and land.plants == before
}

// Grows a plant in the middle of the map, and fells it at age 5.
fn fell_one(edit land: Landscape, edit rng: random.Rng) -> Report {
  land.plant(0, middle, edit rng)
  run(edit land, 5, edit rng)
  land.clear(Area.circle(middle, 1_000))
}

test "a plant that came back and died of old age stays dead" {
  var rng = random.new(1), land = bare(Species { ..poplar, lifespan: 12 })
  felled = fell_one(edit land, edit rng)
  expect land.put_back(felled).seedlings.size == 1
  run(edit land, 7, edit rng)
  expect land.put_back(felled) == Report {} and land.plants.is_empty()
}

test "a plant that came back and was drowned or uprooted stays dead" {
  var rng = random.new(1), land = bare()
  felled = fell_one(edit land, edit rng)
  land.put_back(felled)
  (change, cause) = each((GroundChange.soil(100), Cause.drowning), (:forbid, :uprooted))
  uprooted = land.change_ground(Area.circle(middle, 0), change).deaths
  expect (uprooted + land.advance(edit rng).deaths).map(death => death.cause) == [cause]

  land.change_ground(Area.circle(middle, 0), :soil(50))
  expect land.put_back(felled) == Report {} and land.plants.is_empty()
}

test "a plant that was felled twice comes back only as it was the second time" {
  var rng = random.new(1), land = bare()
  early = fell_one(edit land, edit rng)
  land.put_back(early)
  run(edit land, 10, edit rng)
  late = land.clear(Area.circle(middle, 1_000))
  expect land.put_back(early) == Report {} and land.plants.is_empty()

  deaths = each(early.deaths + late.deaths, late.deaths + early.deaths)
  expect land.put_back(Report { deaths }).seedlings == [late.deaths[0].plant]
  expect land.plants == [late.deaths[0].plant] and land.plants[0].age == 15
}

test "if a plant is felled again as soon as it's back, either report brings it back, once" {
  var rng = random.new(1), land = bare()
  early = fell_one(edit land, edit rng)
  land.put_back(early)
  late = land.clear(Area.circle(middle, 1_000))

  (first, second) = each((early, late), (late, early))
  expect land.put_back(first).seedlings is [Plant { age: 5, .. }]
  expect land.put_back(second) == Report {} and land.plants == [early.deaths[0].plant]
}

test "a copy's plant stays out, and doesn't shut out the one whose id it shares" {
  var rng = random.new(1), land = bare(), other = copy land
  other.plant(0, at(5_000, 5_000), edit rng)
  run(edit other, 5, edit rng)
  foreign = other.clear(everywhere)
  own = fell_one(edit land, edit rng)
  joined = Report { deaths: foreign.deaths + own.deaths }
  expect joined.deaths.map(death => death.plant.id) == [0, 0]
  expect land.put_back(foreign) == Report {} and land.plants.is_empty()

  expect land.put_back(each(own, joined)).seedlings == [own.deaths[0].plant]
  expect land.plants.map(plant => plant.position) == [middle]
}

test "a landscape and its copy can each undo a felling from before the copy" {
  var rng = random.new(1), land = bare()
  felled = fell_one(edit land, edit rng)
  var twin = copy land
  expect land.put_back(felled).seedlings == [felled.deaths[0].plant]
  expect twin.put_back(felled).seedlings == land.plants and twin.plants == land.plants
}

test "a report isn't used up while its plant's cell is forbidden, but only once it's back" {
  var rng = random.new(1), land = bare()
  felled = fell_one(edit land, edit rng)
  land.change_ground(Area.circle(middle, 0), :forbid)
  expect land.put_back(felled) == Report {}

  run(edit land, 3, edit rng)
  land.change_ground(Area.circle(middle, 0), :soil(100))
  expect land.put_back(felled).seedlings is [Plant { age: 5, .. }]
  expect land.advance(edit rng).deaths is [Death { cause: :drowning, .. }]
  expect land.put_back(felled) == Report {} and land.plants.is_empty()
}

test "a plant stays away while its cell is forbidden, and the rest come back" {
  var rng = random.new(1), land = three_trees(edit rng)
  before = land.plants
  felled = land.clear(everywhere)
  land.change_ground(Area.circle(middle, 0), :forbid)
  expect land.put_back(felled).seedlings == [before[0], before[2]]
  expect land.plants == [before[0], before[2]] and land.ground.cell_at(middle) == :forbidden

  land.change_ground(Area.circle(middle, 0), :soil(50))
  expect land.put_back(felled).seedlings == [before[1]] and land.plants == before
}

test "a plant comes back to the wrong soil with the stress that it had" {
  var rng = random.new(1), land = three_trees(edit rng, bare(hardy_poplar))
  land.change_ground(everywhere, :soil(90))
  run(edit land, 2, edit rng)
  before = land.plants
  felled = land.clear(everywhere)
  run(edit land, each(0, 3), edit rng)
  land.put_back(felled)
  expect land.plants == before and land.plants.map(plant => plant.stress) == [2, 2, 2]
  expect land.advance(edit rng).deaths.count(death => death.cause == :drowning) == 3
}

test "a plant comes back to soil that was spoiled while it was away, and suffers there" {
  var rng = random.new(1), land = three_trees(edit rng)
  felled = land.clear(Area.circle(middle, 0))
  land.change_ground(Area.circle(middle, 0), :soil(10))
  expect land.put_back(felled).seedlings == [felled.deaths[0].plant]
  expect land.advance(edit rng).deaths is [Death { cause: :drought, plant: Plant { id: 1, .. } }]
}

fn cleared(plant: Plant) -> Report { Report { deaths: [Death { plant, cause: :cleared }] } }

test "an earlier copy of a landscape doesn't take a plant whose id it has yet to give" {
  var rng = random.new(1), land = three_trees(edit rng)
  var earlier = copy land
  newcomer = land.plant(0, at(5_000, 25_000), edit rng)
  earlier.clear(everywhere)
  report = earlier.put_back(land.clear(everywhere))
  expect report.seedlings.map(plant => plant.id) == [0, 1, 2]
  expect earlier.plant(0, middle, edit rng).id == newcomer.id
}

test "an entry that differs at all from the felled plant is passed over" {
  var cells = List.filled(9, Cell.soil(50)), rng = random.new(1)
  cells[1] = :soil(90)
  var land = three_trees(edit rng, Landscape(Ground(3, 10_000, cells), [hardy_poplar]))
  is_ground_changed = each(false, true)
  if is_ground_changed { land.change_ground(everywhere, :shift(1)) }
  real = land.clear(everywhere).deaths[0].plant
  forged = each(
    Plant { ..real, id: -1 },
    Plant { ..real, species: 1 },
    Plant { ..real, position: at(30_000, 0) },
    Plant { ..real, position: at(10_000, 0) },  // That cell is too wet.
    Plant { ..real, height: 20_010, crown_radius: 2_001 },
    Plant { ..real, crown_radius: real.crown_radius + 1 },
    Plant { ..real, age: -1 },
    Plant { ..real, age: real.lifespan },
    Plant { ..real, lifespan: 199 },
    Plant { ..real, lifespan: Int.max_value() },
    Plant { ..real, stress: -1 },
    Plant { ..real, stress: 3 },
    // These could have grown here, but didn't.
    Plant { ..real, id: 1 },
    Plant { ..real, position: at(5_001, 5_000) },
    Plant { ..real, age: 4 },
    Plant { ..real, light: 99 },
    Plant { ..real, vigor: 100 },
    Plant { ..real, lifespan: 300 },
    Plant { ..real, stress: 1 },
  )

  expect land.put_back(cleared(forged)) == Report {} and land.plants.is_empty()
  expect land.put_back(Report { deaths: cleared(forged).deaths + cleared(real).deaths })
    == Report { seedlings: [real] }
}

test "no report makes putting back or the next season panic" (report: Report) {
  var rng = random.new(1), land = three_trees(edit rng)
  land.clear(everywhere)
  expect land.put_back(report).seedlings == land.plants
  land.advance(edit rng)
}
