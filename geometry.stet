// Lengths and places. They're whole millimeters, so that "equally tall" and "just touching" are
// exact.

// 500 kilometers. The square of the distance between any two points then fits in an Int.
pub const max_length = 500_000_000

pub type Length = Int where 0 <= it <= max_length

// A point can be off the map, as the center of a clearing or a seed that blew over the edge may be.
pub type Coordinate = Int where -max_length <= it <= 2 * max_length

pub data Point { x: Coordinate, y: Coordinate }

pub fn Point.squared_distance(self, other: Point) -> Int {
  claim result == (@x - other.x).power(2) + (@y - other.y).power(2)

  (@x - other.x) * (@x - other.x) + (@y - other.y) * (@y - other.y)
}
