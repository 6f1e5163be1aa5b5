// Pairings: where the two walkers stand at each moment.
import ./band { Band }
import ./cost { Cost, Move, cheapest_of, pairing_margin }
import ./frechet
import ./geometry { Point, Square, squared_gap }
import ./range { Range }
import ./ticks

part proofs/pairing, proofs/tidiest

// A position in each of two lists of points.
pub data Pair { first: Size, second: Size }

// One walker or both go on by one point.
pub spec fn is_step(from: Pair, to: Pair) -> Bool {
  0 <= to.first - from.first <= 1 and 0 <= to.second - from.second <= 1 and from != to
}

// The walkers begin at their first points, and get to their last ones a step at a time.
pub spec fn is_pairing(pairs: [Pair], first_size: Int, second_size: Int) -> Bool {
  pairs.size > 0
    and pairs[0].first == 0
    and pairs[0].second == 0
    and pairs[pairs.size - 1].first == first_size - 1
    and pairs[pairs.size - 1].second == second_size - 1
    and every at in 1..pairs.size { is_step(pairs[at - 1], pairs[at]) }
}

pub spec fn fits(pairs: [Pair], a: [Point], b: [Point], limit: Int) -> Bool {
  every pair in pairs {
    pair.first < a.size
      and pair.second < b.size
      and squared_gap(a[pair.first], b[pair.second]) <= limit
  }
}

// A pairing of two loops, from `pairs[at]` round to there again. Its steps count from that pair.
pub fn turned(pairs: [Pair], first_size: Size, second_size: Size, at: Size) -> List<Pair> {
  require at < pairs.size
  proved require is_pairing(pairs, first_size, second_size)
  proved require every pair in pairs { pair.first < first_size and pair.second < second_size }
  claim is_pairing(result, first_size, second_size)
  claim every pair in result { pair.first < first_size and pair.second < second_size }

  (start, last) = (pairs[at], pairs.size - 1)
  List.filled_by(pairs.size, step => {
    (laps, pair) = if at + step <= last {
      (0, pairs[at + step])
    } else {
      (1, pairs[at + step - last])
    }

    Pair {
      first: pair.first + laps * (first_size - 1) - start.first,
      second: pair.second + laps * (second_size - 1) - start.second,
    }
  })
}

pub data Pairing { pairs: List<Pair>, cost: Cost }

// No pair may be wider than `leash`, and at most `most_wide` may be wider than `tolerance`.
pub data Limits { leash: Square, tolerance: Square, most_wide: Int = Int.max_value() }

pub spec fn wide_count(pairs: [Pair], a: [Point], b: [Point], tolerance: Int) -> Int {
  pairs.count(
    pair => pair.first < a.size
      and pair.second < b.size
      and squared_gap(a[pair.first], b[pair.second]) > tolerance
  )
}

pub spec fn Limits.are_kept(self, pairs: [Pair], a: [Point], b: [Point]) -> Bool {
  is_pairing(pairs, a.size, b.size)
    and fits(pairs, a, b, @leash)
    and wide_count(pairs, a, b, @tolerance) <= @most_wide
}

// Of the pairings within the limits, returns one with the fewest wide pairs, and then the least
// total gap. Any other could let a long detour excuse drifting apart elsewhere.
pub fn tidiest(a: [Point], b: [Point], limits: Limits) -> Pairing? {
  require a.size > 0 and b.size > 0
  claim if result is some(found) {
    limits.are_kept(found.pairs, a, b)
      and found.cost.wide_pairs == wide_count(found.pairs, a, b, limits.tolerance)
  }

  claim (result is not none) == limits.can_be_kept(a, b)

  // If any pairing keeps the limits, one is found that has no more wide pairs.
  claim every other: List<Pair> {
    if limits.are_kept(other, a, b) {
      result is some(found) and found.cost.wide_pairs <= wide_count(other, a, b, limits.tolerance)
    }
  } by {
    none_has_fewer(a, b, limits, other, other.size)
  }

  (rows, cost) = try cheapest_moves(a, b, limits)
  var pairs = List<Pair>(), at = Pair { first: a.size - 1, second: b.size - 1 }
  loop {
    invariant fits(pairs, a, b, limits.leash)
    invariant every k in 1..pairs.size { is_step(pairs[k], pairs[k - 1]) }
    invariant if pairs.size > 0 { is_step(at, pairs[pairs.size - 1]) }
    invariant (pairs.first() else at).first == a.size - 1
    invariant (pairs.first() else at).second == b.size - 1
    invariant fewest(a, b, limits, at.first + 1, at.second + 1) is some(rest)
      and rest + wide_count(pairs, a, b, limits.tolerance) == cost.wide_pairs
    decreases at.first + at.second

    pairs.push(at)
    if at.first == 0 and at.second == 0 { break }
    at = match rows[at.first].at(at.second) {
      :both => Pair { first: at.first - 1, second: at.second - 1 }
      :first => Pair { first: at.first - 1, second: at.second }
      :second => Pair { first: at.first, second: at.second - 1 }
    }
  }

  Pairing { pairs: pairs.reversed(), cost }
}

// The last move of the cheapest way to pair one point of `a` with `b[from]`, `b[from + 1]` and so
// on. Only the band that the limits allow is kept.
pub data Moves { from: Size, list: List<Move> }

pub fn Moves.at(self, column: Int) -> Move { @list[column - @from] }

fn cheapest_moves(a: [Point], b: [Point], limits: Limits) -> (List<Moves>, Cost)? {
  require a.size > 0 and b.size > 0
  claim result?.1.wide_pairs == fewest(a, b, limits, a.size, b.size)
  claim if result is some((rows, _)) {
    rows.size == a.size and every i, row in rows { row.leads_back(a, b, limits, i) }
  }

  var rows = List<Moves>()
  var band: Band<Cost?> = Band {
    cells: List.filled(b.size, none),
    reached: Range { from: 0, to: 0 },
  }

  for i in 0..a.size {
    // The band is for the rows so far, and each of those has the moves that lead back from it.
    invariant is_row(band, a, b, limits, i)
      and every at, row in rows { row.leads_back(a, b, limits, at) }

    rows.push(advance(edit band, a, b, limits, i))
  }

  (rows, try band.cells[b.size - 1])
}

// Takes in the point `a[i]`, and returns the moves that get to it.
fn advance(edit band: Band<Cost?>, a: [Point], b: [Point], limits: Limits, i: Size) -> Moves {
  require i < a.size and band.cells.size == b.size
  proved require is_row(band, a, b, limits, i)
  claim is_row(band, a, b, limits, i + 1) and result.leads_back(a, b, limits, i)

  var moves = Moves { from: band.reached.from, list: [] }, j = band.reached.from, left: Cost? = none
  var diagonal: Cost? = if i == 0 { Cost { wide_pairs: 0, total_gap: 0 } } else { none }
  (point, above_to) = (a[i], band.reached.to)
  proof stays_out(a, b, limits, i, 0, j)
  while j < b.size and (j <= above_to or left is not none) {
    invariant band.cells.size == b.size
      and moves.from == old band.reached.from
      and moves.from <= band.reached.from <= j <= b.size
      and moves.from + moves.list.size == j

    // The costs from `j` on are still the old row's.
    invariant every k in j..b.size { band.cells[k]?.wide_pairs == fewest(a, b, limits, i, k + 1) }

    // The costs before `j` are already the new row's.
    invariant every k in 0..j {
      band.cells[k]?.wide_pairs == fewest(a, b, limits, i + 1, k + 1)
        and (band.reached.from <= k < band.reached.to or band.cells[k] is none)
    }

    invariant every k in 0..j { moves.leads_back_from(a, b, limits, i, k) }
    invariant diagonal?.wide_pairs == fewest(a, b, limits, i, j)
    invariant left?.wide_pairs == fewest(a, b, limits, i + 1, j)

    (move, before) = cheapest_of(diagonal, band.cells[j], left, pairing_margin)
    diagonal = band.cells[j]
    left = if before is some(cost) {
      with_gap(cost, squared_gap(point, b[j]), limits)
    } else {
      none
    }

    band.cells[j] = left
    moves.list.push(move)
    if left is not none {
      band.reached.to = j + 1
    } else if j == band.reached.from {
      band.reached.from += 1
    }

    j += 1
  }

  proof stays_out(a, b, limits, i, j, b.size)
  moves
}

// The cost with one more pair, or none if that breaks a limit.
fn with_gap(cost: Cost, gap: Square, limits: Limits) -> Cost? {
  wide_pairs = cost.wide_pairs + if gap > limits.tolerance { 1 } else { 0 }
  if gap > limits.leash or wide_pairs > limits.most_wide { return none }
  Cost { wide_pairs, total_gap: cost.total_gap + ticks.of(gap) }
}
