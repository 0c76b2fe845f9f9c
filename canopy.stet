// Works out the light on every crown in a landscape, without comparing each with all the others.
//
// The crowns go into a tree of nested boxes. A grid would need one size of cell to suit both
// seedlings and giants, and both a dense clump and the empty land around it.
//
// The tree divides crowns by radius as well as by place. Otherwise a box of thin, tall crowns and
// wide, low ones would seem both wide and tall, and every search nearby would have to open it.
part proofs/canopy

import ./crown { Crown, light_through, overlaps }
import ./geometry { Coordinate }
import ./ground { Percent }
import ./species { Extent }

// A search reads this many crowns about as fast as it could divide them further.
const leaf_size = 8

// The width of the strips that searches sweep along. It only affects speed.
const sweep_width = 20_000

type Axis = x | y | radius

// It includes both ends.
type Span { low: Coordinate, high: Coordinate }

// A box around some crowns' centers and radii, and the height of the tallest.
type Bounds { x: Span, y: Span, radius: Span, height: Extent }

type Contents = leaf(List<Crown>) | split(Canopy, Canopy)

type Canopy { bounds: Bounds, contents: Contents }
  claim every crown in crowns_in(@contents) { @bounds.holds(crown) }

// Returns the light on each crown, in the same order.
pub fn light_on_each(crowns: [Crown]) -> List<Percent> {
  claim result.size == crowns.size
  claim every at in 0..crowns.size { result[at] == light_among(crowns, at) }

  if crowns.is_empty() { return [] }
  canopy = Canopy(copy crowns)
  var lights = List<Percent>.filled(crowns.size, 0)
  order = sweep_order(crowns)
  for done, at in order {
    invariant every earlier in order[..done] { lights[earlier] == light_among(crowns, earlier) }

    lights[at] = canopy.light_on(crowns[at])
  }

  lights
}

// Lists the crowns' positions so that each is near the last. Searching in this order is about twice
// as fast on a large landscape, since the boxes that it needs are already in the processor's cache.
fn sweep_order(crowns: [Crown]) -> List<Int> {
  claim is_permutation(result, range_list(0, crowns.size))

  var order = List.filled_by(crowns.size, at => at)
  order.sort_by(at => (crowns[at].center.y / sweep_width, crowns[at].center.x))
  order
}

// The light on one crown, given the cover from every one of the others.
pub spec fn light_among(crowns: [Crown], at: Int) -> Int {
  require 0 <= at < crowns.size

  light_through(total_cover(crowns[at], crowns.without(at)), crowns[at].radius)
}

pub spec fn total_cover(crown: Crown, neighbors: [Crown]) -> Int {
  claim result >= 0

  neighbors.sum(neighbor => crown.cover_from(neighbor))
}

fn Canopy.new(take crowns: List<Crown>) -> Canopy {
  require not crowns.is_empty()
  claim terminates
  claim is_permutation(crowns_in(result.contents), old crowns)

  bounds = Bounds.around(crowns)
  if crowns.size <= leaf_size { return Canopy { bounds, contents: :leaf(crowns) } }

  axis = bounds.longest_axis()
  crowns.sort_by_int(crown => Bounds.of(crown).along(axis).low)
  second_half = crowns.split_off(crowns.size / 2)

  // allow(deep-input): each level halves the crowns
  Canopy { bounds, contents: :split(Canopy(crowns), Canopy(second_half)) }
}

// The light on one of the canopy's own crowns.
fn Canopy.light_on(self, crown: Crown) -> Percent {
  // The search finds the crown itself too.
  own = crown.cover_from(crown)
  crown.light(@cover(crown, crown.dark_cover() + own) - own)
}

// Adds up the cover on a crown, and stops at `limit`. That keeps a search short in a dense heap of
// seedlings, where every crown overlaps every other.
fn Canopy.cover(self, crown: Crown, limit: Int) -> Int {
  require limit >= 0
  claim result == min(total_cover(crown, crowns_in(@contents)), limit)

  if limit == 0 { return 0 }
  if not @bounds.may_shade(crown) {
    prove every other in crowns_in(@contents) { crown.cover_from(other) == 0 } by {
      out_of_reach(@bounds, other, crown)
    }

    return 0
  }

  match @contents {
    :leaf(neighbors) => {
      var total = 0
      for neighbor in neighbors {
        total += crown.cover_from(neighbor)
        if total >= limit { return limit }
      }

      total
    }
    :split(first, second) => {
      // Start with the crowns that are most like this one in place and radius. In a crowd, a few
      // of those reach the limit, where it could take thousands that are smaller or farther off.
      if first.bounds.distance_to(crown) <= second.bounds.distance_to(crown) {
        near = first.cover(crown, limit)
        near + second.cover(crown, limit - near)
      } else {
        near = second.cover(crown, limit)
        near + first.cover(crown, limit - near)
      }
    }
  }
}

fn Span.of(value: Coordinate) -> Span { Span { low: value, high: value } }

fn Span.length(self) -> Int { @high - @low }

fn Span.union(self, other: Span) -> Span {
  Span { low: min(@low, other.low), high: max(@high, other.high) }
}

fn Span.gap(self, value: Coordinate) -> Int { max(max(@low - value, value - @high), 0) }

fn Bounds.of(crown: Crown) -> Bounds {
  Bounds {
    x: Span.of(crown.center.x),
    y: Span.of(crown.center.y),
    radius: Span.of(crown.radius),
    height: crown.height,
  }
}

fn Bounds.around(crowns: [Crown]) -> Bounds {
  require not crowns.is_empty()
  claim every crown in crowns { result.holds(crown) }

  var bounds = Bounds.of(crowns[0])
  for crown in crowns { bounds = bounds.union(Bounds.of(crown)) }
  bounds
}

fn Bounds.union(self, other: Bounds) -> Bounds {
  Bounds {
    x: @x.union(other.x),
    y: @y.union(other.y),
    radius: @radius.union(other.radius),
    height: max(@height, other.height),
  }
}

fn Bounds.along(self, axis: Axis) -> Span {
  match axis {
    :x => @x
    :y => @y
    :radius => @radius
  }
}

fn Bounds.longest_axis(self) -> Axis {
  if @radius.length() > max(@x.length(), @y.length()) { return :radius }
  if @x.length() >= @y.length() { :x } else { :y }
}

// How far a crown is from being in the box, in place and in radius.
fn Bounds.distance_to(self, crown: Crown) -> Int {
  @x.gap(crown.center.x) + @y.gap(crown.center.y) + @radius.gap(crown.radius)
}

// Whether the widest and tallest crown that the box allows would shade this one, from the nearest
// place in the box.
fn Bounds.may_shade(self, crown: Crown) -> Bool {
  (across, along) = (@x.gap(crown.center.x), @y.gap(crown.center.y))
  reach = @radius.high + crown.radius
  @height >= crown.height and across * across + along * along < reach * reach
}

spec fn Bounds.holds(self, crown: Crown) -> Bool { @union(Bounds.of(crown)) == self }

spec fn crowns_in(contents: Contents) -> [Crown] {
  match contents {
    :leaf(crowns) => crowns
    :split(first, second) => crowns_in(first.contents) + crowns_in(second.contents)
  }
}
