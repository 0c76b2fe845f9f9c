// What's needed to prove that a point is in one cell, and that the search in `Ground.change`
// reaches each touched cell just once.
part of ground

spec fn Block.has(self, at: Int, columns: Int) -> Bool {
  columns >= 1 and @left <= at % columns < @right and @top <= at / columns < @bottom
}

spec fn Ground.square_at(self, at: Int) -> Rectangle {
  require 0 <= at < @cells.size

  (column, row) = (at % @columns, at / @columns)
  @outline(Block { left: column, right: column + 1, top: row, bottom: row + 1 })
}

// Whether a change has been made to the part of a block that comes before a cell, and nowhere else.
spec fn Ground.is_done_before(
  self,
  row: Int,
  column: Int,
  before: Ground,
  block: Block,
  pieces: [Piece],
  change: GroundChange,
) -> Bool {
  @has_shape_of(before) and @cells.size == before.cells.size and every at, cell in before.cells {
    is_done = block.has(at, @columns)
      and (at / @columns < row or (at / @columns == row and at % @columns < column))
    @cells[at]
      == if is_done and any_overlaps(pieces, before.square_at(at)) {
        change.applied_to(cell)
      } else {
        cell
      }
  }
}

// Whether `bounds` has all of `bounds_before`, and each cell that's been forbidden since an earlier
// map.
spec fn Ground.extends_bounds(
  self,
  before: Ground,
  bounds_before: Rectangle?,
  bounds: Rectangle?,
) -> Bool {
  (if bounds_before is some(earlier) { encloses(bounds, earlier) } else { true })
    and @cells.size == before.cells.size
    and every at, cell in before.cells {
      if @cells[at] == :forbidden and cell != :forbidden { encloses(bounds, before.square_at(at)) }
    }
}

spec fn encloses(outer: Rectangle?, inner: Rectangle) -> Bool {
  outer is some(bounds) and bounds.has(inner.low) and bounds.has(inner.high)
}

// Forbidding an area leaves no soil anywhere in it.
pub proof fn forbidding_leaves_no_soil(before: Ground, after: Ground, area: Area, point: Point) {
  require after.is_changed_from(before, area, :forbid), area.has(point)
  claim after.cell_at(point) is not some(:soil(_))

  if before.cell_at(point) is not none {
    point_is_overlapped(area, point, before.square_under(point))
  }
}

proof fn in_one_cell(coordinate: Int, cell_size: Int) {
  require cell_size >= 1
  claim every at: Size {
    if at * cell_size <= coordinate < (at + 1) * cell_size { coordinate / cell_size == at }
  }
}
