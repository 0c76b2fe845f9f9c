// What follows from the rules of a plant's life.
part of plant

// A plant never shrinks, and is never larger than its species.
pub proof fn growth_is_bounded(earlier: Plant, later: Plant, habits: Species, is_suited: Bool) {
  require earlier.is_true_to(habits), later.is_a_season_after(earlier, habits, is_suited)

  claim earlier.height <= later.height <= habits.full_height
  claim earlier.crown_radius <= later.crown_radius <= habits.full_crown_radius
}
