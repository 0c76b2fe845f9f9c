// The map that plants grow on.
part proofs/ground

import ./area { Area, point_is_overlapped }
import ./geometry { Length, Point, max_length }
import ./piece { Piece, any_overlaps, near_pieces_suffice }
import ./rectangle { Rectangle }

pub type Percent = Int where 0 <= it <= 100

// Soil has a wetness, from 0 for the driest to 100 for the wettest.
pub type Cell = forbidden | soil(Percent)

pub type WetnessShift = Int where -100 <= it <= 100

// `:soil` also replaces forbidden ground, which `:shift` leaves alone.
pub type GroundChange = forbid | soil(Percent) | shift(WetnessShift)

// The rule for one cell, for claims.
spec fn GroundChange.turns(self, before: Cell, after: Cell) -> Bool {
  match (self, before) {
    (:soil(wetness), _) => after == :soil(wetness)
    (:shift(amount), :soil(wetness)) =>
      after is :soil(now) and now == max(0, min(wetness + amount, 100))
    (:forbid, _) | (:shift(_), :forbidden) => after == :forbidden
  }
}

fn GroundChange.applied_to(self, cell: Cell) -> Cell {
  claim @turns(cell, result)

  match self {
    :forbid => :forbidden
    :soil(wetness) => :soil(wetness)
    :shift(amount) => match cell {
      :forbidden => :forbidden
      :soil(wetness) => :soil((wetness + amount).clamp(0, 100))
    }
  }
}

// A rectangle of square cells, stored row by row, with its first cell's corner at (0, 0).
pub type Ground {
  pub readonly columns: Length,
  pub readonly rows: Length,
  pub readonly cell_size: Length,
  cells: List<Cell>,
}
  where columns >= 1
    and rows >= 1
    and cell_size >= 1
    and cells.size == columns * rows
    and columns * cell_size <= max_length
    and rows * cell_size <= max_length

pub type BadGround = empty | incomplete_row | too_large

pub BadGround is Shown {
  fn text(self) -> Text {
    match self {
      :empty => "the ground needs at least one cell, of at least 1 mm"
      :incomplete_row => "the ground's cells don't fill its last row"
      :too_large => "the ground is more than {max_length.with_commas()} mm along one side"
    }
  }
}

// Makes a map from its cells, given row by row.
pub fn Ground.new(columns: Int, cell_size: Int, take cells: List<Cell>) -> Ground fails BadGround
    uses nothing {
  spec is_empty = columns < 1 or cell_size < 1 or (old cells).is_empty()

  claim if is_empty {
    fails :empty
  } else if (old cells).size % columns != 0 {
    fails :incomplete_row
  } else if max(columns, (old cells).size / columns) * cell_size > max_length {
    fails :too_large
  } else {
    succeeds
  }

  claim if succeeds {
    result.columns == columns and result.cell_size == cell_size and result.cells == old cells
  }

  if columns < 1 or cell_size < 1 or cells.is_empty() { fail :empty }
  if cells.size % columns != 0 { fail :incomplete_row }
  rows = cells.size / columns
  if max(columns, rows) > max_length / cell_size { fail :too_large }
  Ground { columns, rows, cell_size, cells }
}

// The map's extent along x.
pub fn Ground.width(self) -> Length { @columns * @cell_size }

// The map's extent along y.
pub fn Ground.depth(self) -> Length { @rows * @cell_size }

// Returns the cell under a point, or none if the point is off the map.
pub fn Ground.cell_at(self, point: Point) -> Cell? {
  claim (result is not none)
    == (0 <= point.x < @columns * @cell_size and 0 <= point.y < @rows * @cell_size)

  claim every row in 0..@rows {
    every column in 0..@columns {
      if @is_in_cell(point, column, row) { result == @cells[row * @columns + column] }
    }
  } by {
    // Along each axis, dividing gives the only cell that has the point.
    in_one_cell(point.x, @cell_size)
    in_one_cell(point.y, @cell_size)
  }

  if not (0 <= point.x < @width() and 0 <= point.y < @depth()) { return none }
  @cells[point.y / @cell_size * @columns + point.x / @cell_size]
}

// Whether this is an earlier map with a change made once to each cell that an area touches, and to
// no other. It's stated for every point, as a user would read the map.
pub spec fn Ground.is_changed_from(self, before: Ground, area: Area, change: GroundChange) -> Bool {
  @has_shape_of(before) and every point: Point { @is_changed_at(point, before, area, change) }
}

spec fn Ground.is_changed_at(
  self,
  point: Point,
  before: Ground,
  area: Area,
  change: GroundChange,
) -> Bool {
  match (before.cell_at(point), @cell_at(point)) {
    (some(was), some(now)) => if area.overlaps(before.square_under(point)) {
      change.turns(was, now)
    } else {
      now == was
    }
    (none, none) => true
    else => false
  }
}

spec fn Ground.has_shape_of(self, other: Ground) -> Bool {
  (@columns, @rows, @cell_size) == (other.columns, other.rows, other.cell_size)
}

// A cell is the square from its first millimeter to its last.
spec fn Ground.square_under(self, point: Point) -> Rectangle {
  require 0 <= point.x < @width(), 0 <= point.y < @depth()

  low = Point { x: point.x - point.x % @cell_size, y: point.y - point.y % @cell_size }
  Rectangle { low, high: Point { x: low.x + @cell_size - 1, y: low.y + @cell_size - 1 } }
}

// Changes each cell that an area touches, just once. Returns a rectangle around the soil that it
// forbade, if there was any.
internal fn Ground.change(edit self, area: Area, change: GroundChange) -> ignorable Rectangle? {
  claim @is_changed_from(old self, area, change)
  claim every point: Point {
    if @cell_at(point) == :forbidden and (old self).cell_at(point) != :forbidden {
      result is some(bounds) and bounds.has(point)
    }
  }

  whole_map = Block { left: 0, right: @columns, top: 0, bottom: @rows }
  var newly_forbidden: Rectangle? = none
  @change_block(whole_map, area.pieces(), change, edit newly_forbidden)
  newly_forbidden
}

// The cells in columns `left..right` of rows `top..bottom`.
data Block { left: Length, right: Length, top: Length, bottom: Length }
  where left < right and top < bottom

// Trying this many cells one by one is about as fast as dividing them further.
const small_block = 32

// Halves a block until it's small, and passes down only the pieces that touch it. So a cell is only
// compared with the parts of a path that come near it, and no cell is reached twice. The
// rectangle `newly_forbidden` grows to take in each cell of soil that's forbidden.
fn Ground.change_block(
  edit self,
  block: Block,
  pieces: [Piece],
  change: GroundChange,
  edit newly_forbidden: Rectangle?,
) {
  require block.right <= @columns, block.bottom <= @rows
  decreases (block.right - block.left) + (block.bottom - block.top)
  claim terminates
  claim @has_shape_of(old self)
  claim @extends_bounds(old self, old newly_forbidden, newly_forbidden)
  claim every at, cell in old @cells {
    @cells[at]
      == if block.has(at, @columns) and any_overlaps(pieces, (old self).square_at(at)) {
        change.applied_to(cell)
      } else {
        cell
      }
  }

  Block { left, right, top, bottom } = block
  outline = @outline(block)
  near = pieces.filter(piece => piece.touches(outline))
  prove every at in 0..@cells.size {
    if block.has(at, @columns) {
      any_overlaps(near, @square_at(at)) == any_overlaps(pieces, @square_at(at))
    }
  } by {
    near_pieces_suffice(pieces, near, @square_at(at), outline)
  }

  if near.is_empty() { return }

  if (right - left) * (bottom - top) <= small_block {
    @change_cells(block, near, change, edit newly_forbidden)
  } else {
    (first, second) = block.halves()

    // allow(deep-input): each level halves the block
    @change_block(first, near, change, edit newly_forbidden)
    @change_block(second, near, change, edit newly_forbidden)
  }
}

fn Ground.change_cells(
  edit self,
  block: Block,
  pieces: [Piece],
  change: GroundChange,
  edit newly_forbidden: Rectangle?,
) {
  require block.right <= @columns, block.bottom <= @rows
  claim @is_done_before(block.bottom, 0, old self, block, pieces, change)
  claim @extends_bounds(old self, old newly_forbidden, newly_forbidden)

  for row in block.top..block.bottom {
    for column in block.left..block.right {
      invariant @is_done_before(row, column, old self, block, pieces, change)
      invariant @extends_bounds(old self, old newly_forbidden, newly_forbidden)

      square = @outline(Block { left: column, right: column + 1, top: row, bottom: row + 1 })
      if pieces.any(piece => piece.touches(square)) {
        at = row * @columns + column
        if change == :forbid and @cells[at] != :forbidden {
          newly_forbidden = square.union(newly_forbidden else square)
        }

        @cells[at] = change.applied_to(@cells[at])
      }
    }
  }
}

// Cuts across the longer side.
fn Block.halves(self) -> (Block, Block) {
  if @right - @left >= @bottom - @top {
    middle = (@left + @right) / 2
    (Block { ..self, right: middle }, Block { ..self, left: middle })
  } else {
    middle = (@top + @bottom) / 2
    (Block { ..self, bottom: middle }, Block { ..self, top: middle })
  }
}

// The rectangle from a block's first millimeter to its last.
fn Ground.outline(self, block: Block) -> Rectangle {
  Rectangle {
    low: Point { x: block.left * @cell_size, y: block.top * @cell_size },
    high: Point { x: block.right * @cell_size - 1, y: block.bottom * @cell_size - 1 },
  }
}

// A cell includes its lower edges, and not its upper ones.
spec fn Ground.is_in_cell(self, point: Point, column: Int, row: Int) -> Bool {
  column * @cell_size <= point.x < (column + 1) * @cell_size
    and row * @cell_size <= point.y < (row + 1) * @cell_size
}
