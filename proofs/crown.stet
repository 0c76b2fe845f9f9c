// What follows from the rules of overlap and shade.
part of crown

// An overlap depends on nothing but the radii and the distance, so tests only have to vary those.
pub proof fn only_size_and_distance_matter(a: Crown, b: Crown, c: Crown, d: Crown) {
  require a.radius == c.radius, b.radius == d.radius
  require a.center.squared_distance(b.center) == c.center.squared_distance(d.center)

  claim overlap(a, b) == overlap(c, d)
}

// The shorter of two crowns bears all of their overlap, and equals bear half of it each.
pub proof fn only_the_shorter_loses(a: Crown, b: Crown) {
  claim a.cover_from(b) + b.cover_from(a) == 2 * overlap(a, b)
  claim if a.height > b.height { a.cover_from(b) == 0 }
  claim if a.height == b.height { a.cover_from(b) == b.cover_from(a) }
}

pub proof fn more_cover_never_gives_more_light(crown: Crown, less: Int, more: Int) {
  require 0 <= less <= more

  claim crown.light(more) <= crown.light(less)
}
