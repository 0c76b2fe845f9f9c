// Works out the light on every crown in a landscape, without comparing each with all the others.
//
// The crowns go into a tree of nested boxes. A grid would need one size of cell to suit both
// seedlings and giants, and both a dense clump and the empty land around it.
import ./crown { Crown, light_through, overlaps }
import ./ground { Percent }

// A search reads this many crowns about as fast as it could divide them further.
const leaf_size = 16

// The width of the strips that searches sweep along. It only affects speed.
const sweep_width = 20_000

// A box that's seen from above, and the height of the tallest crown in it.
type Bounds { low_x: Int, high_x: Int, low_y: Int, high_y: Int, height: Int }

type Contents = leaf(List<Crown>) | split(Canopy, Canopy)

type Canopy { bounds: Bounds, contents: Contents }
  claim every crown in crowns_in(@contents) { @bounds.holds(crown) }

// Returns the light on each crown, in the same order.
pub fn light_on_each(crowns: [Crown]) -> List<Percent> {
  claim result.size == crowns.size
  claim every at in 0..crowns.size { result[at] == light_among(crowns, at) }

  if crowns.is_empty() { return [] }
  canopy = Canopy(copy crowns)
  var lights = List<Percent>.filled(crowns.size, 0)
  order = sweep_order(crowns)
  for done, at in order {
    invariant every earlier in order[..done] { lights[earlier] == light_among(crowns, earlier) }

    lights[at] = canopy.light_on(crowns[at])
  }

  lights
}

// Lists the crowns' positions so that each is near the last. Searching in this order is about twice
// as fast on a large landscape, since the boxes that it needs are already in the processor's cache.
fn sweep_order(crowns: [Crown]) -> List<Int> {
  claim is_permutation(result, range_list(0, crowns.size))

  var order = List.filled_by(crowns.size, at => at)
  order.sort_by(at => (crowns[at].center.y / sweep_width, crowns[at].center.x))
  order
}

// The light on one crown, given the cover from every one of the others.
pub spec fn light_among(crowns: [Crown], at: Int) -> Int {
  require 0 <= at < crowns.size

  light_through(total_cover(crowns[at], crowns.without(at)), crowns[at].radius)
}

pub spec fn total_cover(crown: Crown, neighbors: [Crown]) -> Int {
  claim result >= 0

  neighbors.sum(neighbor => crown.cover_from(neighbor))
}

fn Canopy.new(take crowns: List<Crown>) -> Canopy {
  require not crowns.is_empty()
  claim terminates
  claim is_permutation(crowns_in(result.contents), old crowns)

  bounds = Bounds.around(crowns)
  if crowns.size <= leaf_size { return Canopy { bounds, contents: :leaf(crowns) } }

  is_wide = bounds.high_x - bounds.low_x >= bounds.high_y - bounds.low_y
  crowns.sort_by_int(crown => if is_wide { crown.center.x } else { crown.center.y })
  second_half = crowns.split_off(crowns.size / 2)

  // allow(deep-input): each level halves the crowns
  Canopy { bounds, contents: :split(Canopy(crowns), Canopy(second_half)) }
}

// The light on one of the canopy's own crowns.
fn Canopy.light_on(self, crown: Crown) -> Percent {
  // The search finds the crown itself too.
  own = crown.cover_from(crown)
  crown.light(@cover(crown, crown.dark_cover() + own) - own)
}

// Adds up the cover on a crown, and stops at `limit`. That keeps a search short in a dense heap of
// seedlings, where every crown overlaps every other.
fn Canopy.cover(self, crown: Crown, limit: Int) -> Int {
  require limit >= 0
  claim result == min(total_cover(crown, crowns_in(@contents)), limit)

  if limit == 0 { return 0 }
  if not @bounds.may_shade(crown) {
    prove every other in crowns_in(@contents) { crown.cover_from(other) == 0 } by {
      out_of_reach(@bounds, other, crown)
    }

    return 0
  }

  match @contents {
    :leaf(neighbors) => {
      var total = 0
      for neighbor in neighbors {
        total += crown.cover_from(neighbor)
        if total >= limit { return limit }
      }

      total
    }
    :split(first, second) => {
      from_first = first.cover(crown, limit)
      from_first + second.cover(crown, limit - from_first)
    }
  }
}

fn Bounds.of(crown: Crown) -> Bounds {
  Bounds {
    low_x: crown.center.x - crown.radius,
    high_x: crown.center.x + crown.radius,
    low_y: crown.center.y - crown.radius,
    high_y: crown.center.y + crown.radius,
    height: crown.height,
  }
}

fn Bounds.around(crowns: [Crown]) -> Bounds {
  require not crowns.is_empty()
  claim every crown in crowns { result.holds(crown) }

  var bounds = Bounds.of(crowns[0])
  for crown in crowns { bounds = bounds.union(Bounds.of(crown)) }
  bounds
}

fn Bounds.union(self, other: Bounds) -> Bounds {
  Bounds {
    low_x: min(@low_x, other.low_x),
    high_x: max(@high_x, other.high_x),
    low_y: min(@low_y, other.low_y),
    high_y: max(@high_y, other.high_y),
    height: max(@height, other.height),
  }
}

fn Bounds.may_shade(self, crown: Crown) -> Bool {
  own = Bounds.of(crown)
  @height >= own.height
    and @low_x < own.high_x
    and own.low_x < @high_x
    and @low_y < own.high_y
    and own.low_y < @high_y
}

spec fn Bounds.holds(self, crown: Crown) -> Bool { @union(Bounds.of(crown)) == self }

spec fn crowns_in(contents: Contents) -> [Crown] {
  match contents {
    :leaf(crowns) => crowns
    :split(first, second) => crowns_in(first.contents) + crowns_in(second.contents)
  }
}

proof fn out_of_reach(bounds: Bounds, neighbor: Crown, crown: Crown) {
  require bounds.holds(neighbor), not bounds.may_shade(crown)
  claim crown.cover_from(neighbor) == 0

  spec across = crown.center.x - neighbor.center.x
  spec along = crown.center.y - neighbor.center.y
  too_far(across, along, crown.radius + neighbor.radius)
}

proof fn too_far(across: Int, along: Int, reach: Int) {
  require reach >= 0
  claim if across.abs() >= reach or along.abs() >= reach {
    across.power(2) + along.power(2) >= reach.power(2)
  }
}
