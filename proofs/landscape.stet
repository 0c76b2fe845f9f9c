// Why undoing a clearing leaves even the order of the plants that are away as it was.
part of landscape

pub proof fn undoing_restores_the_away(before: Landscape, cleared: Landscape, after: Landscape) {
  require keeps_places(before.away, cleared.away), keeps_places(cleared.away, after.away)
  require every plant: Plant {
    if before.is_away(plant) { cleared.is_away(plant) }
  }

  require every plant: Plant { after.is_away(plant) == before.is_away(plant) }
  claim identical(after.away, before.away)

  same_places_same_map(before.away, cleared.away, after.away)
}
