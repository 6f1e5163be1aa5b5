// The discrete Fréchet distance between two lists of points, each walked from first to last.
//
// This defines it, and works it out by a table of leashes. The program asks `leash_search`, which
// is usually far quicker, and falls back on the table only when its own search gives up.
import ./band { Band }
import ./geometry { Point, Square, max_square, squared_gap }
import ./range { Range }

part proofs/frechet, proofs/symmetry

// Longer than any squared gap.
const impossible: i128 = max_square + 1

// The square of the shortest leash that covers the first `i` points of `a` and the first `j` of
// `b`.
pub spec fn leash(a: [Point], b: [Point], i: Int, j: Int) -> Int {
  require 0 <= i <= a.size and 0 <= j <= b.size
  decreases i + j
  claim result >= 0
  claim if i > 0 and j > 0 { result <= max_square }

  if i == 0 or j == 0 {
    return if i == j { 0 } else { impossible }
  }

  before = min(leash(a, b, i - 1, j - 1), min(leash(a, b, i - 1, j), leash(a, b, i, j - 1)))
  max(before, squared_gap(a[i - 1], b[j - 1]))
}

// The square of the discrete Fréchet distance.
pub spec fn distance(a: [Point], b: [Point]) -> Int { leash(a, b, a.size, b.size) }

// The fallback for `leash_search.distance_within`. It gives the same answers, but takes time for
// every pair that the limit lets the walkers reach.
pub fn distance_by_table(a: [Point], b: [Point], limit: Square) -> Square? {
  claim (result is none) == (distance(a, b) > limit)
  claim if result is some(square) { square == distance(a, b) }

  square = last_row(a, b, 0, limit)[b.size]
  if square <= limit { square } else { none }
}

// The fallback for `leash_search.might_fit`. In one pass, it finds a square that the distance from
// `a` to any `size` points in a row of `b` is at least, or none only if all are over `limit`.
pub fn bound_by_table(a: [Point], b: [Point], size: Size, limit: Square) -> Square? {
  require size <= b.size
  claim every start in 0..b.size - size + 1 {
    distance(a, b[start..start + size]) >= (result else limit + 1)
  }

  leashes = last_row(a, b, b.size - size, limit)
  square = leashes[size..].min() else panic("the row has a cell for the end of `b`")
  prove every start in 0..b.size - size + 1 { distance(a, b[start..start + size]) >= square } by {
    slack_only_helps(a, b, size, start, a.size, size)
  }

  if square <= limit { square } else { none }
}

// Like `leash`, when up to `slack` points at the start of `b` may be skipped.
pub spec fn loose(a: [Point], b: [Point], slack: Size, i: Int, j: Int) -> Int {
  require 0 <= i <= a.size and 0 <= j <= b.size
  decreases i + j
  claim 0 <= result <= impossible
  claim if slack == 0 { result == leash(a, b, i, j) }

  if i == 0 or j == 0 {
    return if i == 0 and j <= slack { 0 } else { impossible }
  }

  waited = min(loose(a, b, slack, i - 1, j), loose(a, b, slack, i, j - 1))
  max(min(loose(a, b, slack, i - 1, j - 1), waited), squared_gap(a[i - 1], b[j - 1]))
}

// The band is row `i` of the table of leashes, in which each leash that's over the limit is stored
// as the limit plus one.
spec fn is_row(band: Band<i128>, a: [Point], b: [Point], slack: Size, i: Int, limit: Int) -> Bool {
  0 <= i <= a.size and band.cells.size == b.size + 1 and every j in 0..b.size + 1 {
    band.cells[j] == min(loose(a, b, slack, i, j), limit + 1)
      and (band.reached.from <= j < band.reached.to or loose(a, b, slack, i, j) > limit)
  }
}

fn last_row(a: [Point], b: [Point], slack: Size, limit: Square) -> List<i128> {
  require slack <= b.size
  claim result.size == b.size + 1
  claim every j in 0..b.size + 1 { result[j] == min(loose(a, b, slack, a.size, j), limit + 1) }

  cells = List.filled_by(b.size + 1, j => if j <= slack { i128(0) } else { i128(limit) + 1 })
  var band = Band { cells, reached: Range { from: 0, to: slack + 1 } }
  for i in 0..a.size { advance(edit band, a, b, slack, i, limit) }

  band.cells
}

// Turns row `i` into row `i + 1`, visiting only the cells that the band can lead to.
fn advance(edit band: Band<i128>, a: [Point], b: [Point], slack: Size, i: Size, limit: Square) {
  require i < a.size and band.cells.size == b.size + 1
  proved require is_row(band, a, b, slack, i, limit)
  claim is_row(band, a, b, slack, i + 1, limit)

  too_long = i128(limit) + 1
  var j = band.reached.from, diagonal = too_long, left = too_long
  var from: Size = b.size + 1, to: Size = 0
  proof stays_too_long(a, b, slack, i, 0, min(j, b.size + 1), limit)
  while j <= b.size and (j <= band.reached.to or left < too_long) {
    // The cells from `j` on still hold the old row, and those before it hold the new one.
    invariant every k in j..b.size + 1 { band.cells[k] == min(loose(a, b, slack, i, k), too_long) }
    invariant every k in 0..min(j, b.size + 1) {
      band.cells[k] == min(loose(a, b, slack, i + 1, k), too_long)
        and (from <= k < to or loose(a, b, slack, i + 1, k) > limit)
    }

    invariant if 0 < j <= b.size {
      diagonal == min(loose(a, b, slack, i, j - 1), too_long)
        and left == min(loose(a, b, slack, i + 1, j - 1), too_long)
    }

    above = band.cells[j]
    before = min(diagonal, min(above, left))
    left = if j == 0 { too_long } else { min(max(before, squared_gap(a[i], b[j - 1])), too_long) }
    band.cells[j] = left
    if left < too_long { (from, to) = (min(from, j), j + 1) }
    diagonal = above
    j += 1
  }

  // Nothing past the place where the loop stopped can be reached.
  proof stays_too_long(a, b, slack, i, min(j, b.size + 1), b.size + 1, limit)
  band.reached = Range { from, to }
}
