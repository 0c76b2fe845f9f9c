import random
import ./geometry { Point }

// Compares every crown with every other.
fn plain_light_on_each(crowns: [Crown]) -> List<Percent> {
  List.filled_by(crowns.size, at => {
    var cover = 0
    for other, neighbor in crowns {
      if other != at { cover += crowns[at].cover_from(neighbor) }
    }

    crowns[at].light(cover)
  })
}

test "the tree finds the same light as comparing every pair" (count: u8, spread: u8, seed: u8) {
  var rng = random.new(seed)
  crowns = List.filled_by(count, _ => {
    center = Point { x: rng.between(0, spread), y: rng.between(0, spread) }
    radius = 1 + rng.below(if rng.chance(0.05) { 60 } else { 8 })
    Crown { center, radius, height: rng.between(1, 4) }
  })

  expect light_on_each(crowns) == plain_light_on_each(crowns)
}

test "it does for crowns of any size, in any place" (crowns: List<Crown>) {
  expect light_on_each(crowns) == plain_light_on_each(crowns)
}

test "a crown doesn't shade itself, but its twin does" {
  crown = Crown { center: Point { x: 0, y: 0 }, radius: 1_000, height: 1_000 }
  expect light_on_each([crown]) == [100]
  expect light_on_each([crown, crown]) == [62, 62]
}

test "a heap of crowns on one spot doesn't take quadratic time" {
  crown = Crown { center: Point { x: 0, y: 0 }, radius: 1_000, height: 1 }
  lights = light_on_each(List.filled_by(50_000, at => Crown { ..crown, height: 1 + at }))
  expect lights.last_items(5) == [0, 1, 6, 25, 100]
}
