// Checks that changing the ground along a path of 500 points, across four million cells with
// 100,000 plants, takes about as long as a season or less. No claim says that, since comparing
// every cell with every stretch gets the same answers.
import random
import thicket { Area, Cell, Ground, GroundChange, Landscape, Point }
import ./common { Timing, instant_tree, is_quick, time_of }

const cell_size = 750
const width = 2_000 * cell_size

// A path that's as long as 500 points allow takes about one season, and comparing every cell with
// every stretch takes about fifty.
const most_seasons = 3

fn change_along(points: [Point], change: GroundChange) -> Timing {
  ground = Ground(2_000, cell_size, List.filled(4_000_000, Cell.soil(50)))
  var land = Landscape(ground, [instant_tree]), rng = random.new(1)
  land.scatter(0, 100_000, edit rng)
  taken = time_of(() => {
    land.change_ground(Area.path(copy points, 2 * cell_size), change)
  })

  if points.any(point => land.ground.cell_at(point) == :soil(50)) {
    panic("the path missed a cell")
  }

  // The season gets as many plants as the change had.
  land.change_ground(Area.circle(Point { x: 0, y: 0 }, 2 * width), :soil(50))
  land.scatter(0, 100_000 - land.count(0), edit rng)
  season = time_of(() => { land.advance(edit rng) })
  Timing { taken, allowed: season * most_seasons }
}

fn main() -> u8 {
  var rng = random.new(1)
  river = List.filled_by(500, at => {
    bend = (F64(at) / 10.0).sin() * F64(width / 3)
    Point { x: width * at / 499, y: width / 2 + bend.to_int_clamped(-width, width) }
  })

  scribble = List.filled_by(500, _ => Point { x: rng.below(width), y: rng.below(width) })
  furrows = List.filled_by(500, at => Point { x: at % 2 * width, y: width * at / 499 })
  diagonal = List.filled_by(500, at => Point { x: at % 2 * width, y: at % 2 * width })

  var slow = 0
  for (name, points) in [
    ("river", river),
    ("scribble", scribble),
    ("furrows", furrows),
    ("diagonal", diagonal),
  ] {
    for change in [GroundChange.forbid, :shift(30)] {
      if not is_quick("The {name} with {change}", () => change_along(points, change)) { slow += 1 }
    }
  }

  if slow > 0 { 1 } else { 0 }
}
