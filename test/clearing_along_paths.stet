// Checks that clearing along a path of 20,000 points, among a million plants, takes no longer than
// a season. No claim says that, since comparing every plant with every stretch gets the same
// answers.
import random
import thicket { Area, Cell, Ground, Landscape, Point }
import ./common { Timing, instant_tree, is_quick, time_of }

const width = 5_000_000
const point_count = 20_000

fn clear_a_copy(wood: Landscape, track: Area, allowed: Duration) -> Timing {
  var land = copy wood
  Timing { taken: time_of(() => { land.clear(track) }), allowed }
}

// A coordinate that swings this far to either side of the map's middle.
fn wave(amplitude: Int, radians: F64) -> Int {
  width / 2 + ((F64(amplitude) * radians.sin()).floor().to_int() else panic("it's on the map"))
}

fn main() -> u8 {
  var wood = Landscape(Ground(2_000, 2_500, List.filled(4_000_000, Cell.soil(50))), [instant_tree])
  var rng = random.new(1)
  wood.scatter(0, 1_000_000, edit rng)
  bends = List.filled_by(point_count, at => {
    Point { x: 250 * at, y: wave(1_500_000, F64(at) / 1_000.0) }
  })

  // These were recorded when every plant was compared with every stretch.
  var land = copy wood
  ids = land.clear(Area.path(bends, 2_000)).deaths.map(death => death.plant.id)
  if (ids.size, ids.sum()) != (3_147, 1_538_909_956) or not ids.is_sorted() {
    panic("the track felled {ids.size} plants, whose ids add up to {ids.sum()}")
  }

  season = time_of(() => { land.advance(edit rng) })
  spiral = List.filled_by(point_count, at => {
    Point { x: wave(120 * at, F64(at) / 50.0), y: wave(120 * at, F64(at) / 50.0 + 1.5) }
  })

  scribble = List.filled_by(point_count, _ => Point { x: rng.below(width), y: rng.below(width) })
  diagonal = List.filled_by(point_count, at => Point { x: at % 2 * width, y: at % 2 * width })
  halt = List.filled_by(point_count, _ => Point { x: rng.below(9_000), y: rng.below(9_000) })

  // The diagonal takes under half a season when it's optimized. But scripts run on a development
  // build, which slows its arithmetic far more than a season's, and there it takes 1.2 seasons.
  var slow = 0
  for (name, points, seasons) in [
    ("winding track", bends, 1),
    ("spiral", spiral, 1),
    ("scribble", scribble, 1),
    ("diagonal", diagonal, 3),
    ("halt", halt, 1),
  ] {
    allowed = season * seasons
    for radius in [0, 2_000, 1_000_000] {
      track = Area.path(copy points, radius)
      if not is_quick("The {name} of radius {radius}", () => clear_a_copy(wood, track, allowed)) {
        slow += 1
      }
    }
  }

  if slow > 0 { 1 } else { 0 }
}
