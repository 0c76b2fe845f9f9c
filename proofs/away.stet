// Why plants that go away and come back leave the others in their places.
part of away

pub proof fn same_places_same_map(
  before: Map<Int, Plant>,
  between: Map<Int, Plant>,
  after: Map<Int, Plant>,
) {
  require keeps_places(before, between), keeps_places(between, after), after == before
  require every id, _ in before { between.has(id) }
  claim identical(after, before)

  maps_go_by_entries()
}
