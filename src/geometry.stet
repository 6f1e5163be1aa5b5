// Points, and the exact gaps between them. Nothing here takes a root, so nothing is rounded.

// The widest round range in which a squared gap still fits in 128 bits.
pub const max_coordinate = 1_000_000_000_000_000_000

pub const max_square: i128 = 8 * i128(max_coordinate) * max_coordinate

pub type Coordinate = Int where -max_coordinate <= it <= max_coordinate

// The square of a length.
pub type Square = i128 where 0 <= it <= max_square

pub data Point { x: Coordinate, y: Coordinate }

pub fn squared_gap(a: Point, b: Point) -> Square {
  claim result == (a.x - b.x) * (a.x - b.x) + (a.y - b.y) * (a.y - b.y)

  across = i128(a.x - b.x)
  along = i128(a.y - b.y)
  across * across + along * along
}

expect squared_gap(Point { x: 1, y: -1 }, Point { x: -2, y: 3 }) == 25

test "opposite corners of the plane don't overflow" {
  low = Point { x: -max_coordinate, y: -max_coordinate }
  high = Point { x: max_coordinate, y: max_coordinate }
  expect squared_gap(low, high) == max_square
}
