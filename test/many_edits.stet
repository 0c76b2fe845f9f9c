// Checks that forbidding 10,000 cells one at a time, among 100,000 plants, is quick. No claim says
// that, since going through every plant in each call gets the same answers.
import random
import thicket { Area, Cell, Ground, GroundChange, Landscape, Point }
import ./common { Timing, instant_tree, is_quick, time_of }

fn five_seasons(take land: Landscape) -> Duration {
  var rng = random.new(1)
  time_of(() => { land.advance(edit rng) }) * 5
}

// The first twentieth of its rows are a lake.
fn wood(columns: Int = 2_000, rows: Int = 2_000, cell_size: Int = 750) -> Landscape {
  count = columns * rows
  cells = List.filled_by(count, at => if at < count / 20 { Cell.forbidden } else { Cell.soil(50) })
  var land = Landscape(Ground(columns, cell_size, cells), [instant_tree]), rng = random.new(1)
  land.scatter(0, 105_000, edit rng)
  land
}

// The first corners of 100 by 100 cells, starting from this column and row.
fn block(first: Int) -> List<Point> {
  List.filled_by(10_000, at => Point { x: (first + at % 100) * 750, y: (first + at / 100) * 750 })
}

fn change_each(edit land: Landscape, corners: [Point], change: GroundChange) -> Duration {
  size = land.ground.cell_size
  time_of(() => {
    for corner in corners {
      cell = Area.rectangle(corner, Point { x: corner.x + size - 1, y: corner.y + size - 1 })
      for death in land.change_ground(Area.circle(corner, 0), change).deaths {
        if death.cause != :uprooted or not cell.has(death.plant.position) {
          panic("a call reported more than its own cell's plants")
        }
      }
    }
  })
}

fn forbid_the_lake_again() -> Timing {
  var land = wood()
  before = land
  taken = change_each(edit land, block(0), :forbid)
  if land.plants != before.plants or land.ground != before.ground { panic("the wood changed") }
  Timing { taken, allowed: change_each(edit land, block(0), :soil(50)) * 2 }
}

fn forbid_a_new_lake() -> Timing {
  var land = wood(), twin = copy land
  taken = change_each(edit land, block(500), :forbid)
  whole = Area.rectangle(Point { x: 375_000, y: 375_000 }, Point { x: 449_999, y: 449_999 })
  twin.change_ground(whole, :forbid)
  if land.plants != twin.plants or land.ground != twin.ground { panic("one call does otherwise") }
  Timing { taken, allowed: five_seasons(land) }
}

fn random_corner(ground: Ground, edit rng: random.Rng) -> Point {
  size = ground.cell_size
  Point { x: rng.below(ground.columns) * size, y: rng.below(ground.rows) * size }
}

// What else the user does between one cell and the next.
type Habit = nothing | planting | undoing_clearings

// Forbids cells that are drawn from all over a map.
fn forbid_at_random(take land: Landscape, habit: Habit) -> Timing {
  var rng = random.new(2), taken = 0s
  allowed = five_seasons(copy land)
  for done in 0..10_000 {
    taken += change_each(edit land, [random_corner(land.ground, edit rng)], :forbid)
    if taken > allowed { break }

    spot = random_corner(land.ground, edit rng)
    match habit {
      :nothing => {}
      :planting => _ = land.plant(0, spot, edit rng) catch _ {}
      :undoing_clearings => if done % 100 == 0 {
        land.put_back(land.clear(Area.circle(spot, 10_000)))
      }
    }
  }

  Timing { taken, allowed }
}

fn main() -> u8 {
  var results: List<Bool> = [
    is_quick("The old lake", forbid_the_lake_again),
    is_quick("A new lake", forbid_a_new_lake),
  ]

  for habit in Habit.all {
    results.push(is_quick("Cells with {habit} between", () => forbid_at_random(wood(), habit)))
  }

  // On the last map, a quarter of the cells have a plant.
  for (columns, rows, size) in [(1, 600_000, 750), (600_000, 1, 750), (600, 600, 2_500)] {
    results.push(is_quick("Cells of {columns} by {rows}", () => {
      forbid_at_random(wood(columns, rows, size), :nothing)
    }))
  }

  if results.has(false) { 1 } else { 0 }
}
