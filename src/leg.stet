// The straight line from one recorded point to the next, and the points that --step adds along it.
import ./geometry { Coordinate, Point, squared_gap }
import ./length { Step }

pub data Leg { from: Point, to: Point }

// The fewest equal parts that are each no longer than the step.
pub fn Leg.parts(self, step: Step) -> Int {
  claim result >= 1 and step.covers_in(result, squared_gap(@from, @to))
  claim every fewer in 1..result { not step.covers_in(fewer, squared_gap(@from, @to)) }

  square = squared_gap(@from, @to)
  if square <= step.limit() { 1 } else { length.steps_in(square, step) }
}

// The point that's `part` of the leg's `parts` along it.
pub fn Leg.cut(self, part: Int, parts: Int) -> Point {
  require 0 <= part <= parts and parts > 0
  claim is_rounded(result.x, @from.x * parts + (@to.x - @from.x) * part, parts)
  claim is_rounded(result.y, @from.y * parts + (@to.y - @from.y) * part, parts)

  Point { x: between(@from.x, @to.x, part, parts), y: between(@from.y, @to.y, part, parts) }
}

// The points that are added, in order.
pub spec fn Leg.cuts(self, step: Step) -> [Point] {
  parts = @parts(step)
  range_list(1, parts).map(part => @cut(part, parts))
}

// A leg has the same cuts from either end.
pub proof fn reverses(leg: Leg, step: Step) {
  spec back = Leg { from: leg.to, to: leg.from }
  claim back.cuts(step) == leg.cuts(step).reversed()

  parts = leg.parts(step)
  prove back.parts(step) == parts
  prove every part in 1..parts { back.cut(part, parts) == leg.cut(parts - part, parts) }
}

// Whether `whole` is the nearest whole number to a fraction, or the larger if two are as near.
spec fn is_rounded(whole: Int, numerator: Int, denominator: Int) -> Bool {
  -denominator < 2 * (whole * denominator - numerator) <= denominator
}

fn between(from: Coordinate, to: Coordinate, part: Int, parts: Int) -> Coordinate {
  require 0 <= part <= parts and parts > 0

  // None of std's rounding modes takes every half to the larger number.
  from + Int((2 * i128(to - from) * part + parts).floor_div(2 * parts))
}
