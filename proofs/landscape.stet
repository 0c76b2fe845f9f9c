// Why undoing a clearing leaves even the order of the plants that are away as it was.
part of landscape

// Whether the entries that both maps have are in the same places, as far as the shorter one goes.
// No user can see that order, but it's part of being the very same landscape after an undo.
spec fn keeps_places(before: Map<Int, Plant>, after: Map<Int, Plant>) -> Bool {
  every at in 0..min(before.size, after.size) {
    if after.has(before.key_at(at)) { after.key_at(at) == before.key_at(at) }
  }
}

pub proof fn undoing_restores_the_away(before: Landscape, cleared: Landscape, after: Landscape) {
  require keeps_places(before.away, cleared.away), keeps_places(cleared.away, after.away)
  require every plant: Plant {
    if before.is_away(plant) { cleared.is_away(plant) }
  }

  require every plant: Plant { after.is_away(plant) == before.is_away(plant) }
  claim identical(after.away, before.away)

  same_places_same_map(before.away, cleared.away, after.away)
}

proof fn same_places_same_map(
  before: Map<Int, Plant>,
  between: Map<Int, Plant>,
  after: Map<Int, Plant>,
) {
  require keeps_places(before, between), keeps_places(between, after), after == before
  require every id, _ in before { between.has(id) }
  claim identical(after, before)

  maps_go_by_entries()
}
