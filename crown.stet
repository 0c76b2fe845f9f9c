// How one crown shades another, and how much light is left to a crown that's been shaded.
//
// Areas are in units of π mm², so that a crown's own area is a whole number.
part proofs/crown

import math { pi }
import ./geometry { Point }
import ./ground { Percent }
import ./species { Extent }

// A level disk at the top of a plant, lit from straight above.
pub data Crown { center: Point, radius: Extent, height: Extent }

pub fn Crown.area(self) -> Int { @radius * @radius }

// Crowns that only touch don't overlap.
pub spec fn overlaps(a: Crown, b: Crown) -> Bool {
  (a.center.x - b.center.x).power(2) + (a.center.y - b.center.y).power(2)
    < (a.radius + b.radius).power(2)
}

spec fn is_within(inner: Crown, outer: Crown) -> Bool {
  inner.radius <= outer.radius
    and (inner.center.x - outer.center.x).power(2) + (inner.center.y - outer.center.y).power(2)
      <= (outer.radius - inner.radius).power(2)
}

// The area that two crowns have in common, rounded up.
pub fn overlap(a: Crown, b: Crown) -> Int {
  claim (result > 0) == overlaps(a, b)
  claim 0 <= result <= min(a.area(), b.area())
  claim if is_within(a, b) { result == a.radius.power(2) }
  claim if is_within(b, a) { result == b.radius.power(2) }

  small = min(a.radius, b.radius)
  large = max(a.radius, b.radius)
  squared_distance = a.center.squared_distance(b.center)
  if squared_distance >= (large + small) * (large + small) { return 0 }
  if squared_distance <= (large - small) * (large - small) { return small * small }

  // The edges cross, so the overlap is a lens, made of one segment of each circle. The clamp is for
  // the rounding of floats, where the edges nearly touch.
  lens = segment(small, large, squared_distance) + segment(large, small, squared_distance)
  lens.ceil().to_int_clamped(1, small * small)
}

// The area of a circle that's beyond the line through the two points where another crosses it.
fn segment(radius: Extent, other_radius: Extent, squared_distance: Int) -> F64 {
  to_line = F64(squared_distance + radius * radius - other_radius * other_radius)
    / (2.0 * F64(squared_distance).sqrt())

  cosine = (to_line / F64(radius)).clamp(-1.0, 1.0)
  F64(radius * radius) * (cosine.acos() - cosine * (1.0 - cosine * cosine).sqrt()) / pi
}

// The area of this crown that a neighbor shades. It's counted in halves of a unit, so that equals
// can split an overlap exactly.
pub fn Crown.cover_from(self, neighbor: Crown) -> Int {
  claim 0 <= result <= @full_cover()
  claim (result > 0) == (neighbor.height >= @height and overlaps(self, neighbor))

  if neighbor.height < @height { return 0 }
  halves = if neighbor.height == @height { 1 } else { 2 }
  halves * overlap(self, neighbor)
}

// The cover that puts the whole of this crown under one other.
pub fn Crown.full_cover(self) -> Int { 2 * @area() }

// The light that's left under some layers of crowns, in 256ths. Each lets a quarter through.
table light_under(layers: Int) -> Int {
  0    => 256
  1    => 64
  2    => 16
  3    => 4
  else => 1
}

// Less than one percent of the light gets through this many layers.
const dark_layers = 4

// The cover beyond which more makes no difference.
pub fn Crown.dark_cover(self) -> Int { dark_layers * @full_cover() }

// The percentage of the light that gets through some cover, rounded down. Each whole layer lets a
// quarter through, and what's left over takes three quarters of the rest from the part that it
// covers. This states the rule for claims, so it shares nothing with `Crown.light`.
pub spec fn light_through(cover: Int, radius: Extent) -> Int {
  layer = 2 * radius * radius
  layers = cover / layer
  if cover < 0 or layers >= 4 { return 0 }
  100 * (4 * layer - 3 * (cover % layer)) / (4 * layer * 4.power(layers))
}

// The light that this crown gets, rounded down, given the total cover from its neighbors. The cover
// is taken to be spread evenly, so that it fills one layer before it starts on the next.
pub fn Crown.light(self, cover: Int) -> Percent {
  require cover >= 0
  claim result == light_through(cover, @radius)
  claim (result == 100) == (cover == 0)
  claim if cover >= @dark_cover() { result == 0 }

  whole = @full_cover()
  layers = min(cover / whole, dark_layers)
  deeper = cover % whole
  lit = (whole - deeper) * light_under(layers) + deeper * light_under(layers + 1)
  100 * lit / (256 * whole)
}
