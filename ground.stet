// The map that plants grow on.
import ./geometry { Length, Point, max_length }

pub type Percent = Int where 0 <= it <= 100

// Soil has a wetness, from 0 for the driest to 100 for the wettest.
pub type Cell = forbidden | soil(Percent)

// A rectangle of square cells, stored row by row, with its first cell's corner at (0, 0).
pub type Ground {
  pub readonly columns: Length,
  pub readonly rows: Length,
  pub readonly cell_size: Length,
  cells: List<Cell>,
}
  where columns >= 1
    and rows >= 1
    and cell_size >= 1
    and cells.size == columns * rows
    and columns * cell_size <= max_length
    and rows * cell_size <= max_length

pub type BadGround = empty | incomplete_row | too_large

pub BadGround is Shown {
  fn text(self) -> Text {
    match self {
      :empty => "the ground needs at least one cell, of at least 1 mm"
      :incomplete_row => "the ground's cells don't fill its last row"
      :too_large => "the ground is more than {max_length.with_commas()} mm along one side"
    }
  }
}

// Makes a map from its cells, given row by row.
pub fn Ground.new(columns: Int, cell_size: Int, take cells: List<Cell>) -> Ground fails BadGround
    uses nothing {
  spec is_empty = columns < 1 or cell_size < 1 or (old cells).is_empty()

  claim if is_empty {
    fails :empty
  } else if (old cells).size % columns != 0 {
    fails :incomplete_row
  } else if max(columns, (old cells).size / columns) * cell_size > max_length {
    fails :too_large
  } else {
    succeeds
  }

  claim if succeeds {
    result.columns == columns and result.cell_size == cell_size and result.cells == old cells
  }

  if columns < 1 or cell_size < 1 or cells.is_empty() { fail :empty }
  if cells.size % columns != 0 { fail :incomplete_row }
  rows = cells.size / columns
  if max(columns, rows) > max_length / cell_size { fail :too_large }
  Ground { columns, rows, cell_size, cells }
}

// The map's extent along x.
pub fn Ground.width(self) -> Length { @columns * @cell_size }

// The map's extent along y.
pub fn Ground.depth(self) -> Length { @rows * @cell_size }

// Returns the cell under a point, or none if the point is off the map.
pub fn Ground.cell_at(self, point: Point) -> Cell? {
  claim (result is not none)
    == (0 <= point.x < @columns * @cell_size and 0 <= point.y < @rows * @cell_size)

  claim every row in 0..@rows {
    every column in 0..@columns {
      if @is_in_cell(point, column, row) { result == @cells[row * @columns + column] }
    }
  } by {
    // Along each axis, dividing gives the only cell that has the point.
    in_one_cell(point.x, @cell_size)
    in_one_cell(point.y, @cell_size)
  }

  if not (0 <= point.x < @width() and 0 <= point.y < @depth()) { return none }
  @cells[point.y / @cell_size * @columns + point.x / @cell_size]
}

// A cell includes its lower edges, and not its upper ones.
spec fn Ground.is_in_cell(self, point: Point, column: Int, row: Int) -> Bool {
  column * @cell_size <= point.x < (column + 1) * @cell_size
    and row * @cell_size <= point.y < (row + 1) * @cell_size
}

proof fn in_one_cell(coordinate: Int, cell_size: Int) {
  require cell_size >= 1
  claim every at: Size {
    if at * cell_size <= coordinate < (at + 1) * cell_size { coordinate / cell_size == at }
  }
}
