import random
import ./stretch { Stretch }

test "cells are read row by row, and each includes its lower edges" {
  ground = Ground.new(3, 10, [:soil(0), :soil(1), :soil(2), :soil(3), :forbidden, :soil(5)])
  expect ground.width() == 30 and ground.depth() == 20
  expect ground.cell_at(Point { x: 9, y: 9 }) == :soil(0)
  expect ground.cell_at(Point { x: 10, y: 0 }) == :soil(1)
  expect ground.cell_at(Point { x: 0, y: 10 }) == :soil(3)
  expect ground.cell_at(Point { x: 19, y: 19 }) == :forbidden
  expect ground.cell_at(Point { x: 29, y: 19 }) == :soil(5)
}

test "every cell of a large map is found from each of its corners" {
  (columns, rows, cell_size) = each((3, 1_100, 7), (1_100, 3, 7), (300, 300, 1_666_666))
  var rng = random.new(1)
  cells = List.filled_by(columns * rows, _ => Cell.soil(rng.between(0, 100)))
  ground = Ground.new(columns, cell_size, cells)
  var left = 0, top = 0
  for cell in cells {
    for x in [left, left + cell_size - 1] {
      for y in [top, top + cell_size - 1] { expect ground.cell_at(Point { x, y }) == cell }
    }

    left += cell_size
    if left == columns * cell_size {
      left = 0
      top += cell_size
    }
  }
}

test "a point just past any edge is off the map" {
  ground = Ground.new(3, 10, List.filled(6, Cell.soil(50)))
  (x, y) = each((-1, 0), (0, -1), (30, 0), (0, 20))
  expect ground.cell_at(Point { x, y }) is none
}

test "a map that isn't a rectangle of cells is refused" {
  expect Ground.new(1, 10, []) fails :empty
  expect Ground.new(each(0, -1), 10, [:forbidden]) fails :empty
  expect Ground.new(1, each(0, -1), [:forbidden]) fails :empty
  expect Ground.new(2, 10, List.filled(3, Cell.forbidden)) fails :incomplete_row
}

test "a map can be as large as the longest length, and no larger" {
  cells = List.filled(2, Cell.forbidden)
  expect Ground.new(2, max_length / 2, cells).width() == max_length
  expect Ground.new(each(1, 2), each(max_length / 2 + 1, Int.max_value()), cells) fails :too_large
}

test GroundChange.applied_to {
  :forbid, :soil(50)      => :forbidden
  :soil(45), :soil(50)    => :soil(45)
  :soil(45), :forbidden   => :soil(45)
  :shift(30), :forbidden  => :forbidden
  :shift(30), :soil(50)   => :soil(80)
  :shift(30), :soil(80)   => :soil(100)
  :shift(-100), :soil(99) => :soil(0)
}

// Returns the positions in the list of the cells that an area touches, on a map of 3 by 3.
fn touched_by(area: Area, cell_size: Int = 10) -> List<Int> {
  var ground = Ground.new(3, cell_size, List.filled(9, Cell.soil(50)))
  ground.change(area, :forbid)
  List.filled_by(9, at => at).filter(at => ground.cells[at] == :forbidden)
}

fn line(from_x: Int, from_y: Int, to_x: Int, to_y: Int) -> Area {
  :path([Point { x: from_x, y: from_y }, Point { x: to_x, y: to_y }], 0)
}

test "a rectangle touches a cell by its first or its last millimeter" {
  expect touched_by(:rectangle(Point { x: 19, y: 10 }, Point { x: 10, y: 19 })) == [4]
  expect touched_by(:rectangle(Point { x: 9, y: 20 }, Point { x: 10, y: 19 })) == [3, 4, 6, 7]
}

test "a thin path can touch a cell between whole millimeters, or slip between cells" {
  // This crosses the middle cell from (10, 10.5) to (10.5, 10).
  expect touched_by(line(0, 21, 21, 0)) == [1, 2, 3, 4, 6]
  expect touched_by(line(9, 0, 10, 29)) == [0, 7]
  expect touched_by(line(0, 0, 2, 1), cell_size: 1) == [0, 5]
}

test "what lies off the map is ignored" {
  expect touched_by(line(-1, -50, -1, 50)).is_empty() and touched_by(line(0, 30, 29, 30)).is_empty()
  expect touched_by(line(-max_length, -max_length, 2 * max_length, 2 * max_length)) == [0, 4, 8]
  expect touched_by(:circle(Point { x: 35, y: 15 }, 6)) == [5]
}

test "a path changes each cell that one of its stretches touches, once, on any map" (seed: Int) {
  var rng = random.new(seed)
  (columns, rows) = (rng.between(1, 40), rng.between(1, 40))
  size = rng.choice([1, 2, 7, 1_000, max_length / 40]) else panic("there's a choice")
  points = List.filled_by(rng.between(2, 6), _ => Point {
    x: rng.between(-5 * size, (columns + 5) * size),
    y: rng.between(-5 * size, (rows + 5) * size),
  })

  radius = rng.below(size * rng.below(8) + 1)
  var ground = Ground.new(columns, size, List.filled(columns * rows, Cell.soil(50)))
  ground.change(:path(points, radius), :shift(1))
  for at, cell in ground.cells {
    low = Point { x: at % columns * size, y: at / columns * size }
    square = Rectangle { low, high: Point { x: low.x + size - 1, y: low.y + size - 1 } }
    var is_touched = false
    for end in 1..points.size {
      if Stretch { from: points[end - 1], to: points[end], radius }.touches(square) {
        is_touched = true
      }
    }

    expect cell == :soil(if is_touched { 51 } else { 50 })
  }
}
