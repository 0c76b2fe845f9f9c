// Why a search can skip a box that's out of reach.
part of canopy

proof fn out_of_reach(bounds: Bounds, neighbor: Crown, crown: Crown) {
  require bounds.holds(neighbor), not bounds.may_shade(crown)
  claim crown.cover_from(neighbor) == 0

  // The neighbor is no nearer than the box, and no wider than the box allows.
  squares_keep_order(bounds.x.gap(crown.center.x), crown.center.x - neighbor.center.x)
  squares_keep_order(bounds.y.gap(crown.center.y), crown.center.y - neighbor.center.y)
  squares_keep_order(crown.radius + neighbor.radius, bounds.radius.high + crown.radius)
}

proof fn squares_keep_order(small: Int, large: Int) {
  require 0 <= small <= large.abs()
  claim small.power(2) <= large.power(2)
}
