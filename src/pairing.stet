// Pairings: where the two walkers stand at each moment.
import ./frechet
import ./geometry { Point, Square, squared_gap }

part proofs/pairing

// A position in each of two lists of points.
pub data Pair { first: Size, second: Size }

// One walker or both go on by one point.
pub spec fn is_step(from: Pair, to: Pair) -> Bool {
  0 <= to.first - from.first <= 1 and 0 <= to.second - from.second <= 1 and from != to
}

// The walkers begin at their first points, and get to their last ones a step at a time.
pub spec fn is_pairing(pairs: [Pair], first_size: Int, second_size: Int) -> Bool {
  pairs.size > 0
    and pairs[0].first == 0
    and pairs[0].second == 0
    and pairs[pairs.size - 1].first == first_size - 1
    and pairs[pairs.size - 1].second == second_size - 1
    and every at in 1..pairs.size { is_step(pairs[at - 1], pairs[at]) }
}

pub spec fn fits(pairs: [Pair], a: [Point], b: [Point], limit: Int) -> Bool {
  every pair in pairs {
    pair.first < a.size
      and pair.second < b.size
      and squared_gap(a[pair.first], b[pair.second]) <= limit
  }
}

// How untidy a pairing is. The float only chooses among pairings that fit the leash exactly.
pub data Cost { wide_pairs: Int, total_gap: F64 }

pub fn Cost.is_below(self, other: Cost) -> Bool {
  if @wide_pairs == other.wide_pairs { return @total_gap < other.total_gap }
  @wide_pairs < other.wide_pairs
}

pub data Pairing { pairs: List<Pair>, cost: Cost }

// The same gaps can round to another total if they're added in another order, which is still a tie.
pub fn Pairing.is_tidier_than(self, other: Cost) -> Bool {
  rounding = @cost.total_gap * F64(@pairs.size) * F64.epsilon()
  Cost { ..@cost, total_gap: @cost.total_gap + rounding }.is_below(other)
}

// No pair may be wider than `leash`, and at most `most_wide` may be wider than `tolerance`.
pub data Limits { leash: Square, tolerance: Square, most_wide: Int = Int.max_value() }

// Of the pairings within the limits, returns one with the fewest wide pairs, and then the least
// total gap. Any other could let a long detour excuse drifting apart elsewhere.
pub fn tidiest(a: [Point], b: [Point], limits: Limits) -> Pairing? {
  require a.size > 0 and b.size > 0
  claim if result is some(found) {
    is_pairing(found.pairs, a.size, b.size) and fits(found.pairs, a, b, limits.leash)
  }

  (rows, cost) = try cheapest_moves(a, b, limits)
  var pairs = List<Pair>(), at = Pair { first: a.size - 1, second: b.size - 1 }
  loop {
    invariant fits(pairs, a, b, limits.leash)
    invariant every k in 1..pairs.size { is_step(pairs[k], pairs[k - 1]) }
    invariant if pairs.size > 0 { is_step(at, pairs[pairs.size - 1]) }
    invariant (pairs.first() else at).first == a.size - 1
    invariant (pairs.first() else at).second == b.size - 1

    if squared_gap(a[at.first], b[at.second]) > limits.leash {
      panic("every move keeps to the leash")
    }

    pairs.push(at)
    if at.first == 0 and at.second == 0 { break }
    row = rows[at.first]
    at = match row.moves[at.second - row.from] {
      :both => Pair { first: at.first - 1, second: at.second - 1 }
      :first => Pair { first: at.first - 1, second: at.second }
      :second => Pair { first: at.first, second: at.second - 1 }
    }
  }

  Pairing { pairs: pairs.reversed(), cost }
}

// Which walkers moved to get to a pair.
type Move = both | first | second

// The last move of the cheapest way to pair one point of `a` with `b[from]`, `b[from + 1]` and so
// on. Only the band that the limits allow is kept.
data Row { from: Size, moves: List<Move> }

fn cheapest_moves(a: [Point], b: [Point], limits: Limits) -> (List<Row>, Cost)? {
  var rows = List<Row>(), costs = List<Cost?>.filled(b.size, none), from = 0, to = 0
  for i, point in a {
    var row = Row { from, moves: [] }, j = from, left: Cost? = none
    var diagonal: Cost? = if i == 0 { Cost { wide_pairs: 0, total_gap: 0.0 } } else { none }
    above_to = to
    while j < b.size and (j <= above_to or left is not none) {
      (move, before) = cheapest_of(diagonal, costs[j], left)
      diagonal = costs[j]
      left = before?.with_gap(squared_gap(point, b[j]), limits)
      costs[j] = left
      row.moves.push(move)
      if left is not none { to = j + 1 } else if j == from { from += 1 }
      j += 1
    }

    rows.push(row)
  }

  (rows, try costs[b.size - 1])
}

fn cheapest_of(both: Cost?, first: Cost?, second: Cost?) -> (Move, Cost?) {
  best = if is_cheaper(first, both) { (Move.first, first) } else { (Move.both, both) }
  if is_cheaper(second, best.1) { (Move.second, second) } else { best }
}

fn is_cheaper(cost: Cost?, other: Cost?) -> Bool {
  this = cost else return false
  this.is_below(other else return true)
}

// The cost with one more pair, or none if that breaks a limit.
fn Cost.with_gap(self, gap: Square, limits: Limits) -> Cost? {
  wide_pairs = @wide_pairs + if gap > limits.tolerance { 1 } else { 0 }
  if gap > limits.leash or wide_pairs > limits.most_wide { return none }
  Cost { wide_pairs, total_gap: @total_gap + F64(gap).sqrt() }
}
