// What the table of costs holds, and why its moves lead to a pairing with the fewest wide pairs.
part of pairing

// The fewest wide pairs in a pairing of the first `i` points of `a` and the first `j` of `b`, or
// none if no pairing of them keeps the limits.
spec fn fewest(a: [Point], b: [Point], limits: Limits, i: Int, j: Int) -> Int? {
  require 0 <= i <= a.size and 0 <= j <= b.size
  decreases i + j
  claim if result is some(count) { 0 <= count <= i + j }

  if i == 0 or j == 0 {
    return if i == j { 0 } else { none }
  }

  waited = lesser(fewest(a, b, limits, i - 1, j), fewest(a, b, limits, i, j - 1))
  with_pair(
    lesser(fewest(a, b, limits, i - 1, j - 1), waited),
    squared_gap(a[i - 1], b[j - 1]),
    limits,
  )
}

spec fn lesser(one: Int?, other: Int?) -> Int? {
  this = one else return other
  min(this, other else this)
}

spec fn with_pair(before: Int?, gap: Int, limits: Limits) -> Int? {
  count = (try before) + if gap > limits.tolerance { 1 } else { 0 }
  if gap <= limits.leash and count <= limits.most_wide { count } else { none }
}

// The band has the costs of pairing the first `i` points of `a` with `b` up to each of its points.
spec fn is_row(band: Band<Cost?>, a: [Point], b: [Point], limits: Limits, i: Int) -> Bool {
  0 <= i <= a.size
    and band.cells.size == b.size
    and band.reached.from <= b.size
    and (i > 0 or band.reached.from == 0)
    and every j in 0..b.size {
      band.cells[j]?.wide_pairs == fewest(a, b, limits, i, j + 1)
        and (band.reached.from <= j < band.reached.to or fewest(a, b, limits, i, j + 1) is none)
    }
}

spec fn Moves.leads_back(self, a: [Point], b: [Point], limits: Limits, i: Int) -> Bool {
  0 <= i < a.size and every j in 0..b.size { @leads_back_from(a, b, limits, i, j) }
}

// If `a[i]` and `b[j]` can be paired, the row has the move that gets there with the fewest.
spec fn Moves.leads_back_from(
  self,
  a: [Point],
  b: [Point],
  limits: Limits,
  i: Int,
  j: Int,
) -> Bool {
  require 0 <= i < a.size and 0 <= j < b.size

  count = fewest(a, b, limits, i + 1, j + 1) else return true
  move = @list.get(j - @from) else return false
  before = match move {
    :both => fewest(a, b, limits, i, j)
    :first => fewest(a, b, limits, i, j + 1)
    :second => fewest(a, b, limits, i + 1, j)
  }

  with_pair(before, squared_gap(a[i], b[j]), limits) == count
}

// Pairs that can only be reached from ones that are ruled out are ruled out too.
proof fn stays_out(a: [Point], b: [Point], limits: Limits, i: Int, from: Int, to: Int) {
  require 0 <= i < a.size and 0 <= from <= to <= b.size
  require from == to or fewest(a, b, limits, i + 1, from) is none
  require from == to or every j in from..to + 1 { fewest(a, b, limits, i, j) is none }
  decreases to - from
  claim every j in from..to { fewest(a, b, limits, i + 1, j + 1) is none }

  if from < to { stays_out(a, b, limits, i, from + 1, to) }
}

// The table has no more wide pairs than the first `size` pairs of any pairing do.
proof fn none_has_fewer(a: [Point], b: [Point], limits: Limits, pairs: [Pair], size: Int) {
  require limits.are_kept(pairs, a, b) and 0 < size <= pairs.size
  decreases size
  claim fewest(a, b, limits, pairs[size - 1].first + 1, pairs[size - 1].second + 1) is some(count)
    and count <= wide_count(pairs[..size], a, b, limits.tolerance)

  if size > 1 { none_has_fewer(a, b, limits, pairs, size - 1) }
}

// Whether some pairing keeps the limits.
pub spec fn Limits.can_be_kept(self, a: [Point], b: [Point]) -> Bool {
  fewest(a, b, self, a.size, b.size) is not none
}

// A leash that's as long as the distance can be kept, if any number of pairs may be wide.
pub proof fn is_long_enough(a: [Point], b: [Point], limits: Limits, i: Int, j: Int) {
  require 0 <= i <= a.size and 0 <= j <= b.size and limits.most_wide >= i + j
  decreases i + j
  claim if frechet.leash(a, b, i, j) <= limits.leash { fewest(a, b, limits, i, j) is not none }

  if i > 0 and j > 0 {
    is_long_enough(a, b, limits, i - 1, j - 1)
    is_long_enough(a, b, limits, i - 1, j)
    is_long_enough(a, b, limits, i, j - 1)
  }
}
