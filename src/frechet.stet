// The discrete Fréchet distance between two lists of points, each walked from first to last.
import ./geometry { Point, Square, max_square, squared_gap }

// Longer than any squared gap.
const impossible: i128 = max_square + 1

// The square of the shortest leash that covers the first `i` points of `a` and the first `j` of
// `b`.
pub spec fn leash(a: [Point], b: [Point], i: Int, j: Int) -> Int {
  require 0 <= i <= a.size and 0 <= j <= b.size
  decreases i + j
  claim result >= 0
  claim if i > 0 and j > 0 { result <= max_square }

  if i == 0 or j == 0 {
    return if i == j { 0 } else { impossible }
  }

  before = min(leash(a, b, i - 1, j - 1), min(leash(a, b, i - 1, j), leash(a, b, i, j - 1)))
  max(before, squared_gap(a[i - 1], b[j - 1]))
}

// The square of the discrete Fréchet distance.
pub spec fn distance(a: [Point], b: [Point]) -> Int { leash(a, b, a.size, b.size) }

// One row of the table of leashes. Every leash that's over the limit is stored as the limit plus
// one, and all the others are in `from..to`. Similar routes keep that band narrow.
type Row { leashes: List<i128>, from: Size, to: Size }

spec fn is_row(row: Row, a: [Point], b: [Point], i: Int, limit: Int) -> Bool {
  0 <= i <= a.size and row.leashes.size == b.size + 1 and every j in 0..b.size + 1 {
    row.leashes[j] == min(leash(a, b, i, j), limit + 1)
      and (row.from <= j < row.to or leash(a, b, i, j) > limit)
  }
}

// Returns the square of the distance, or none if that's over `limit`.
pub fn distance_within(a: [Point], b: [Point], limit: Square) -> Square? {
  claim (result is none) == (distance(a, b) > limit)
  claim if result is some(square) { square == distance(a, b) }

  var row = Row { leashes: List.filled(b.size + 1, i128(limit) + 1), from: 0, to: 1 }
  row.leashes[0] = 0
  for i in 0..a.size {
    invariant is_row(row, a, b, i, limit)

    advance(edit row, a, b, i, limit)
  }

  square = row.leashes[b.size]
  if square <= limit { square } else { none }
}

// Turns row `i` into row `i + 1`, visiting only the cells that the band can lead to.
fn advance(edit row: Row, a: [Point], b: [Point], i: Size, limit: Square) {
  require i < a.size and row.leashes.size == b.size + 1
  proved require is_row(row, a, b, i, limit)
  claim is_row(row, a, b, i + 1, limit)

  too_long = i128(limit) + 1
  var j = row.from, diagonal = too_long, left = too_long
  var from: Size = b.size + 1, to: Size = 0
  proof stays_too_long(a, b, i, 0, min(j, b.size + 1), limit)
  while j <= b.size and (j <= row.to or left < too_long) {
    invariant row.leashes.size == b.size + 1
    invariant every k in j..b.size + 1 { row.leashes[k] == min(leash(a, b, i, k), too_long) }
    invariant every k in 0..min(j, b.size + 1) {
      row.leashes[k] == min(leash(a, b, i + 1, k), too_long)
        and (from <= k < to or leash(a, b, i + 1, k) > limit)
    }

    invariant if 0 < j <= b.size {
      diagonal == min(leash(a, b, i, j - 1), too_long)
        and left == min(leash(a, b, i + 1, j - 1), too_long)
    }

    above = row.leashes[j]
    before = min(diagonal, min(above, left))
    left = if j == 0 { too_long } else { min(max(before, squared_gap(a[i], b[j - 1])), too_long) }
    row.leashes[j] = left
    if left < too_long { (from, to) = (min(from, j), j + 1) }
    diagonal = above
    j += 1
  }

  proof stays_too_long(a, b, i, min(j, b.size + 1), b.size + 1, limit)
  (row.from, row.to) = (from, to)
}

// Cells that can only be reached from cells over the limit are over it too.
proof fn stays_too_long(a: [Point], b: [Point], i: Int, from: Int, to: Int, limit: Square) {
  require 0 <= i < a.size and 0 <= from <= to <= b.size + 1
  require from == to or from == 0 or leash(a, b, i + 1, from - 1) > limit
  require from == to or every j in max(from - 1, 0)..to { leash(a, b, i, j) > limit }
  decreases to - from
  claim every j in from..to { leash(a, b, i + 1, j) > limit }

  if from < to { stays_too_long(a, b, i, from + 1, to, limit) }
}

// It doesn't matter which list comes first.
pub proof fn is_symmetric(a: [Point], b: [Point], i: Int, j: Int) {
  require 0 <= i <= a.size and 0 <= j <= b.size
  decreases i + j
  claim leash(a, b, i, j) == leash(b, a, j, i)

  if i > 0 and j > 0 {
    is_symmetric(a, b, i - 1, j - 1)
    is_symmetric(a, b, i - 1, j)
    is_symmetric(a, b, i, j - 1)
  }
}

// The first points are always paired, and so are the last.
pub proof fn covers_the_ends(a: [Point], b: [Point]) {
  require a.size > 0 and b.size > 0
  claim squared_gap(a[0], b[0]) <= distance(a, b)
  claim squared_gap(a[a.size - 1], b[b.size - 1]) <= distance(a, b)

  covers_the_start(a, b, a.size, b.size)
}

proof fn covers_the_start(a: [Point], b: [Point], i: Int, j: Int) {
  require 0 < i <= a.size and 0 < j <= b.size
  decreases i + j
  claim squared_gap(a[0], b[0]) <= leash(a, b, i, j)

  if i > 1 { covers_the_start(a, b, i - 1, j) }
  if j > 1 { covers_the_start(a, b, i, j - 1) }
  if i > 1 and j > 1 { covers_the_start(a, b, i - 1, j - 1) }
}

// Each point of `a` is within the leash of some point of `b`.
pub proof fn has_a_partner(a: [Point], b: [Point], i: Int, j: Int, at: Int) {
  require 0 <= at < i <= a.size and 0 < j <= b.size
  decreases i + j
  claim any partner in b { squared_gap(a[at], partner) <= leash(a, b, i, j) }

  if at < i - 1 {
    has_a_partner(a, b, i - 1, j, at)
    if j > 1 {
      has_a_partner(a, b, i, j - 1, at)
      has_a_partner(a, b, i - 1, j - 1, at)
    }
  }
}
