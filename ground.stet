// The map that plants grow on.
import ./geometry { Length, Point, max_length }

pub type Percent = Int where 0 <= it <= 100

// Soil has a wetness, from 0 for the driest to 100 for the wettest.
pub type Cell = forbidden | soil(Percent)

// A rectangle of square cells, stored row by row, with its first cell's corner at (0, 0).
pub type Ground {
  pub readonly columns: Length,
  pub readonly rows: Length,
  pub readonly cell_size: Length,
  cells: List<Cell>,
}
  where columns >= 1
    and rows >= 1
    and cell_size >= 1
    and cells.size == columns * rows
    and columns * cell_size <= max_length
    and rows * cell_size <= max_length

pub type BadGround = empty | incomplete_row | too_large

pub BadGround is Shown {
  fn text(self) -> Text {
    match self {
      :empty => "the ground needs at least one cell, of at least 1 mm"
      :incomplete_row => "the ground's cells don't fill its last row"
      :too_large => "the ground is more than {max_length.with_commas()} mm along one side"
    }
  }
}

// Makes a map from its cells, given row by row.
pub fn Ground.new(columns: Int, cell_size: Int, take cells: List<Cell>) -> Ground fails BadGround {
  if columns < 1 or cell_size < 1 or cells.is_empty() { fail :empty }
  if cells.size % columns != 0 { fail :incomplete_row }
  rows = cells.size / columns
  if max(columns, rows) > max_length / cell_size { fail :too_large }
  Ground { columns, rows, cell_size, cells }
}

// The map's extent along x.
pub fn Ground.width(self) -> Length { @columns * @cell_size }

// The map's extent along y.
pub fn Ground.depth(self) -> Length { @rows * @cell_size }

// Returns the cell under a point, or none if the point is off the map.
pub fn Ground.cell_at(self, point: Point) -> Cell? {
  claim (result is not none) == (0 <= point.x < @width() and 0 <= point.y < @depth())

  if not (0 <= point.x < @width() and 0 <= point.y < @depth()) { return none }
  @cells[point.y / @cell_size * @columns + point.x / @cell_size]
}
