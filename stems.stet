// Finds the plants in a small part of the map, without going through all of the others.
//
// The index lists the plants that there were when it was built. Those that took root since are at
// the end of the landscape's list, and are searched there. So an empty index is right for any
// landscape, and planting needn't keep it up to date.
import ./geometry { Coordinate, Point }
import ./ground { Ground }
import ./id_order { is_in_id_order }
import ./plant { Plant }
import ./rectangle { Rectangle }

// Building an index takes about as long as going through its plants this many times.
const passes_per_build = 10

// A search pays only in a rectangle that would fit in the map at least this many times.
const least_fits_in_map = 10

// Whether it's quicker to look up the plants in a rectangle than to go through all of them.
pub fn is_worth_searching(bounds: Rectangle, ground: Ground) -> Bool {
  bounds.point_count() <= ground.width() * ground.depth() / least_fits_in_map
}

data Stem { id: Int, position: Point }

type Axis = x | y

pub type StemIndex {
  // They're in order along the axis, which is the map's longer one.
  stems: List<Stem>,
  axis: Axis,
  first_unlisted_id: Int,
  // How many unlisted plants the searches have gone through.
  wasted_steps: Int = 0,
}
  claim @stems.sorted((a, b) => @axis.along(a.position) < @axis.along(b.position))

// Whether the plant with this id is too new to be listed, as any with a later id is too.
pub spec fn StemIndex.is_unlisted(self, id: Int) -> Bool { @first_unlisted_id <= id }

pub spec fn StemIndex.can_find(self, plant: Plant) -> Bool {
  @is_unlisted(plant.id) or @stems.has(stem_of(plant))
}

// Whether it can find every plant that stands, may come back or has yet to take root.
pub spec fn StemIndex.is_right_for(
  self,
  plants: [Plant],
  away: Map<Int, Plant>,
  next_id: Int,
) -> Bool {
  @is_unlisted(next_id)
    and (every plant in plants { @can_find(plant) })
    and every _, plant in away { @can_find(plant) }
}

pub fn StemIndex.empty() -> StemIndex { StemIndex { stems: [], axis: :x, first_unlisted_id: 0 } }

fn StemIndex.new(plants: [Plant], next_id: Int, ground: Ground) -> StemIndex {
  claim result.is_unlisted(next_id) and every plant in plants { result.can_find(plant) }

  axis = if ground.columns >= ground.rows { Axis.x } else { Axis.y }
  var stems = plants.map(stem_of)
  stems.sort_by_int(stem => axis.along(stem.position))
  StemIndex { stems, axis, first_unlisted_id: next_id }
}

// Rebuilds the index once searches have wasted more time than that would take. Waiting until then
// keeps a few searches from paying for an index that they don't need.
pub fn StemIndex.refresh(
  edit self,
  plants: [Plant],
  away: Map<Int, Plant>,
  next_id: Int,
  ground: Ground,
) {
  proved require @is_right_for(plants, away, next_id)
  claim @is_right_for(plants, away, next_id)

  if @wasted_steps > passes_per_build * (plants.size + away.size) {
    self = StemIndex(plants + away.values(), next_id, ground)
  }
}

// Returns the ids of the plants whose stems are in a rectangle, in order. It may also give the ids
// of some that are no longer standing.
pub fn StemIndex.search(edit self, plants: [Plant], bounds: Rectangle) -> List<Int> {
  proved require is_in_id_order(plants)
  claim identical(self, StemIndex { ..old self, wasted_steps: @wasted_steps })
  claim result.is_sorted()
  claim every plant in plants {
    if @can_find(plant) and bounds.has(plant.position) { result.has(plant.id) }
  }

  start = @stems.partition_point(stem => @axis.along(stem.position) < @axis.along(bounds.low))
  end = @stems.partition_point(stem => @axis.along(stem.position) <= @axis.along(bounds.high))
  unlisted = plants[plants.partition_point(plant => plant.id < @first_unlisted_id)..]
  @wasted_steps += unlisted.size

  var ids = List<Int>()
  for stem in @stems[start..end] {
    if bounds.has(stem.position) { ids.push(stem.id) }
  }

  for plant in unlisted {
    if bounds.has(plant.position) { ids.push(plant.id) }
  }

  ids.sorted()
}

fn stem_of(plant: Plant) -> Stem { Stem { id: plant.id, position: plant.position } }

fn Axis.along(self, point: Point) -> Coordinate {
  match self {
    :x => point.x
    :y => point.y
  }
}
