// How untidy a pairing is, and when two costs are a tie.
import ./ticks

// The fewer wide pairs the better, and then the less total gap, which is in ticks.
pub data Cost { wide_pairs: Int, total_gap: i128 }

pub fn Cost.plus(self, other: Cost) -> Cost {
  Cost { wide_pairs: @wide_pairs + other.wide_pairs, total_gap: @total_gap + other.total_gap }
}

pub fn Cost.minus(self, other: Cost) -> Cost {
  Cost { wide_pairs: @wide_pairs - other.wide_pairs, total_gap: @total_gap - other.total_gap }
}

// Equal totals can round apart, as the root of 8 does from twice the root of 2. So a total has to
// be lower by more than `margin` ticks, and two costs are a tie if neither is below the other.
//
// Each search has its own margin, below. Changing one changes what's printed for some ties.
pub fn Cost.is_below(self, other: Cost, margin: Int) -> Bool {
  if @wide_pairs == other.wide_pairs { return @total_gap + margin < other.total_gap }
  @wide_pairs < other.wide_pairs
}

// The most that rounding can part two equal totals, of up to this many pairs each. `lineup`
// compares whole pairings, so it allows all of that, and rounding never picks a direction or a
// start.
pub fn rounding_margin(most_pairs: Int) -> Int { 2 * ticks.max_error * most_pairs }

// `pairing` chooses again at every pair, and can lose its margin each time. One that grew with the
// routes would soon cost more than the millionth a pair that README.md allows. So it has a fixed 32
// ticks, which keeps a tie between two short stretches from depending on the routes' units. The
// length of those stretches is a choice, and no rule needs it to be 8.
pub const pairing_margin = rounding_margin(8)

// `grid` has to find the very least totals, since `lineup` takes them as floors, relies on their
// paths not crossing, and then adds its own margin. Its paths are never printed.
pub const grid_margin = 0

// Which walkers moved to get to a pair.
pub type Move = both | first | second

// A tie goes to `both`, and then to `first`.
pub fn cheapest_of(both: Cost?, first: Cost?, second: Cost?, margin: Int) -> (Move, Cost?) {
  best = if is_cheaper(first, both, margin) { (Move.first, first) } else { (Move.both, both) }
  if is_cheaper(second, best.1, margin) { (Move.second, second) } else { best }
}

fn is_cheaper(cost: Cost?, other: Cost?, margin: Int) -> Bool {
  this = cost else return false
  this.is_below(other else return true, margin)
}
