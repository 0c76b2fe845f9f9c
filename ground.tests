import random

test "cells are read row by row, and each includes its lower edges" {
  ground = Ground.new(3, 10, [:soil(0), :soil(1), :soil(2), :soil(3), :forbidden, :soil(5)])
  expect ground.width() == 30 and ground.depth() == 20
  expect ground.cell_at(Point { x: 9, y: 9 }) == :soil(0)
  expect ground.cell_at(Point { x: 10, y: 0 }) == :soil(1)
  expect ground.cell_at(Point { x: 0, y: 10 }) == :soil(3)
  expect ground.cell_at(Point { x: 19, y: 19 }) == :forbidden
  expect ground.cell_at(Point { x: 29, y: 19 }) == :soil(5)
}

test "every cell of a large map is found from each of its corners" {
  (columns, rows, cell_size) = each((3, 1_100, 7), (1_100, 3, 7), (300, 300, 1_666_666))
  var rng = random.new(1)
  cells = List.filled_by(columns * rows, _ => Cell.soil(rng.between(0, 100)))
  ground = Ground.new(columns, cell_size, cells)
  var left = 0, top = 0
  for cell in cells {
    for x in [left, left + cell_size - 1] {
      for y in [top, top + cell_size - 1] { expect ground.cell_at(Point { x, y }) == cell }
    }

    left += cell_size
    if left == columns * cell_size {
      left = 0
      top += cell_size
    }
  }
}

test "a point just past any edge is off the map" {
  ground = Ground.new(3, 10, List.filled(6, Cell.soil(50)))
  (x, y) = each((-1, 0), (0, -1), (30, 0), (0, 20))
  expect ground.cell_at(Point { x, y }) is none
}

test "a map that isn't a rectangle of cells is refused" {
  expect Ground.new(1, 10, []) fails :empty
  expect Ground.new(each(0, -1), 10, [:forbidden]) fails :empty
  expect Ground.new(1, each(0, -1), [:forbidden]) fails :empty
  expect Ground.new(2, 10, List.filled(3, Cell.forbidden)) fails :incomplete_row
}

test "a map can be as large as the longest length, and no larger" {
  cells = List.filled(2, Cell.forbidden)
  expect Ground.new(2, max_length / 2, cells).width() == max_length
  expect Ground.new(each(1, 2), each(max_length / 2 + 1, Int.max_value()), cells) fails :too_large
}
