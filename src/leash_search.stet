// Decides whether two lists of points fit a leash, without filling in the table of leashes.
//
// The table takes time for every pair that the leash allows, which is nearly all of them if both
// vans stand still or a far fix makes the leash long. But it's enough to follow the two edges of
// that band, and then find one way back between them. That usually takes about linear time, and
// the table settles the rest.
import ./frechet { distance, loose }
import ./geometry { Point, Square, squared_gap }
import ./range { Range }

// The first `i` points of `a` can only be walked within the limit to a point of `b` in the lane.
// Not all of its points need be reachable.
spec fn is_lane(lane: Range, a: [Point], b: [Point], slack: Size, i: Int, limit: Square) -> Bool {
  0 <= i <= a.size and lane.to <= b.size and every j in 0..b.size + 1 {
    loose(a, b, slack, i, j) > limit
      or (j <= lane.to and if i == 0 { lane.from == 0 } else { lane.from < j })
  }
}

// Takes in the point `a[i]`.
fn next_lane(lane: Range, a: [Point], b: [Point], slack: Size, i: Size, limit: Square) -> Range {
  require i < a.size
  proved require is_lane(lane, a, b, slack, i, limit)
  claim is_lane(result, a, b, slack, i + 1, limit)

  point = a[i]
  var from = lane.from, to = min(lane.to + 1, b.size)
  while from < to and squared_gap(point, b[from]) > limit { from += 1 }
  while from < to < b.size and squared_gap(point, b[to - 1]) <= limit { to += 1 }
  while from < to and squared_gap(point, b[to - 1]) > limit { to -= 1 }
  Range { from, to }
}

// A lane for each point of `a`, or none if they run out.
fn lanes_of(a: [Point], b: [Point], slack: Size, limit: Square) -> List<Range>? {
  require slack <= b.size
  claim if result is some(lanes) {
    lanes.size == a.size and every i, lane in lanes { is_lane(lane, a, b, slack, i + 1, limit) }
  } else {
    every j in 0..b.size + 1 { loose(a, b, slack, a.size, j) > limit }
  }

  var lanes = List<Range>(), lane = Range { from: 0, to: slack }
  for i in 0..a.size {
    lane = next_lane(lane, a, b, slack, i, limit)
    if lane.is_empty() {
      proof frechet.never_recovers(a, b, slack, i + 1, limit)
      return none
    }

    lanes.push(lane)
  }

  lanes
}

// An index into `a`, and one into `b`.
type Cell = (Int, Int)

spec fn are_out_of_reach(
  cells: Set<Cell>,
  a: [Point],
  b: [Point],
  slack: Size,
  limit: Square,
) -> Bool {
  every (i, j) in cells {
    0 <= i < a.size and 0 <= j < b.size and loose(a, b, slack, i + 1, j + 1) > limit
  }
}

// Enough to get through two jittery waits. Past this, the table is the quicker.
const dead_ends_per_point = 16

// Whether `a` can be walked within the limit, if `slack` points at each end of `b` may be skipped.
// Returns none if the search meets too many dead ends to be worth going on with.
fn verdict(a: [Point], b: [Point], slack: Size, limit: Square) -> Bool? {
  require a.size > 0 and slack < b.size
  claim if result is some(is_walked) {
    is_walked == any end in b.size - slack..b.size + 1 { loose(a, b, slack, a.size, end) <= limit }
  }

  lanes = lanes_of(a, b, slack, limit) else return false
  var dead_ends = Set<Cell>()
  for end in b.size - slack - 1..b.size {
    invariant every tried in b.size - slack..end + 1 { loose(a, b, slack, a.size, tried) > limit }

    if squared_gap(a[a.size - 1], b[end]) > limit { continue }
    var path: List<Cell> = [(a.size - 1, end)]
    while path.last() is some((i, j)) {
      // The path leads to the end, and is only given up if that's out of reach.
      invariant are_out_of_reach(dead_ends, a, b, slack, limit)
      invariant every (row, column) in path {
        0 <= row < a.size
          and 0 <= column < b.size
          and squared_gap(a[row], b[column]) <= limit
          and loose(a, b, slack, a.size, end + 1)
            <= max(limit, loose(a, b, slack, row + 1, column + 1))
      }

      invariant path.first() == (a.size - 1, end) or loose(a, b, slack, a.size, end + 1) > limit

      if i == 0 and j <= slack { return true }
      if dead_ends.size > dead_ends_per_point * (a.size + b.size) { return none }
      back = steps_back(i, j, lanes[i]).first_where(((row, column)) => {
        row >= 0
          and lanes[row].from <= column < lanes[row].to
          and squared_gap(a[row], b[column]) <= limit
          and not dead_ends.has((row, column))
      })

      if back is some(cell) {
        path.push(cell)
      } else {
        dead_ends.add((i, j))
        _ = path.pop()
      }
    }
  }

  false
}

// Toward the middle of the lane first, since that's the likeliest to be reachable.
fn steps_back(i: Size, j: Size, lane: Range) -> [Cell; 3] {
  if 2 * j >= lane.from + lane.to {
    [(i, j - 1), (i - 1, j - 1), (i - 1, j)]
  } else {
    [(i - 1, j), (i - 1, j - 1), (i, j - 1)]
  }
}

// Returns false only if every `size` points in a row of `b` are over `limit` from `a`.
pub fn might_fit(a: [Point], b: [Point], size: Size, limit: Square) -> Bool {
  require a.size > 0 and 0 < size <= b.size
  claim result
    or every start in 0..b.size - size + 1 { distance(a, b[start..start + size]) > limit }

  prove every start in 0..b.size - size + 1 {
    distance(a, b[start..start + size]) >= loose(a, b, b.size - size, a.size, start + size)
  } by {
    frechet.slack_only_helps(a, b, size, start, a.size, size)
  }

  verdict(a, b, b.size - size, limit) else (frechet.bound_by_table(a, b, size, limit) is not none)
}

pub fn fits(a: [Point], b: [Point], limit: Square) -> Bool {
  require a.size > 0 and b.size > 0
  claim result == (distance(a, b) <= limit)

  verdict(a, b, 0, limit) else (frechet.distance_by_table(a, b, limit) is not none)
}

// Returns the square of the distance, or none if that's over `limit`.
pub fn distance_within(a: [Point], b: [Point], limit: Square) -> Square? {
  require a.size > 0 and b.size > 0
  claim (result is none) == (distance(a, b) > limit)
  claim if result is some(square) { square == distance(a, b) }

  // The distance is at least `floor`. Squares from there up to `low` got no verdict.
  var floor = i128(0), low = i128(0), high = i128(limit) + 1, tried = i128(limit)
  while low < high {
    invariant 0 <= floor <= low <= high <= limit + 1 and (low == high or low <= tried < high)
    invariant floor <= distance(a, b) and (high > limit or distance(a, b) <= high)

    match verdict(a, b, 0, tried) {
      some(true) => high = tried
      some(false) => (floor, low) = (tried + 1, tried + 1)
      none => low = tried + 1
    }

    // A leash that's too short is the quicker to try, so it's doubled until bisecting takes over.
    tried = low + min(low, (high - low) / 2)
  }

  if floor < high and frechet.distance_by_table(a, b, high - 1) is some(square) { return square }
  if high <= limit { high } else { none }
}
