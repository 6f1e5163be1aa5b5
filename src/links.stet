// A pairing as it's printed: by where its points are in the file, and not by steps of the walks.
import ./geometry { Square, max_square, squared_gap }
import ./matching { Rules }
import ./paired { Paired }
import ./pairing
import ./route { Route }

// The index of a point in each route, and the squared gap between the two.
pub data Link { first: Size, second: Size, square: Square }

pub fn of(paired: Paired, first: Route, second: Route) -> List<Link> {
  proved require paired.fits(first, second, max_square)
  spec ways = paired.alignment
  claim result.size == paired.pairs.size
  claim every at, pair in paired.pairs {
    result[at].first == first.index_at(ways.first, pair.first)
      and result[at].second == second.index_at(ways.second, pair.second)
  }

  claim every link in result {
    link.square == squared_gap(first.points[link.first], second.points[link.second])
  }

  // Every point of both routes is used.
  claim every index in 0..first.stop_count() {
    any link in result { link.first == index }
  }

  claim every index in 0..second.stop_count() {
    any link in result { link.second == index }
  }

  // Each walker waits, or goes on to the next point in its direction.
  claim every at in 1..result.size {
    first.is_step(result[at - 1].first, result[at].first, ways.first.is_reversed)
      and second.is_step(result[at - 1].second, result[at].second, ways.second.is_reversed)
  } by {
    route.goes_to_the_next(first, ways.first, paired.pairs[at - 1].first, paired.pairs[at].first)
    route.goes_to_the_next(
      second,
      ways.second,
      paired.pairs[at - 1].second,
      paired.pairs[at].second,
    )
  }

  links = paired.pairs.map(pair => {
    one = first.index_at(paired.alignment.first, pair.first)
    other = second.index_at(paired.alignment.second, pair.second)
    Link { first: one, second: other, square: squared_gap(first.points[one], second.points[other]) }
  })

  proof pairing.uses_every_point_in_order(paired.pairs, first.points.size, second.points.size)
  prove every index in 0..first.stop_count() {
    any link in links { link.first == index }
  } by {
    prove any pair in paired.pairs { pair.first == first.step_at(ways.first, index) }
  }

  prove every index in 0..second.stop_count() {
    any link in links { link.second == index }
  } by {
    prove any pair in paired.pairs { pair.second == second.step_at(ways.second, index) }
  }

  links
}

// The widest link is exactly the distance that's printed above it.
pub proof fn widest_is_the_distance(paired: Paired, first: Route, second: Route, rules: Rules) {
  spec square = matching.distance(first, second, rules)

  require paired.fits(first, second, square) and paired.alignment.suits(first, second, rules)

  claim every link in of(paired, first, second) { link.square <= square }
  claim any link in of(paired, first, second) { link.square == square }

  some_link_is_wide(paired, first, second, rules, square - 1)
}

// In any pairing that the rules allow, some link is at least the distance.
pub proof fn some_link_is_wide(
  paired: Paired,
  first: Route,
  second: Route,
  rules: Rules,
  limit: Int,
) {
  require paired.fits(first, second, max_square) and paired.alignment.suits(first, second, rules)
  require matching.distance(first, second, rules) > limit
  claim any link in of(paired, first, second) { link.square > limit }

  ways = paired.alignment
  (a, b) = (first.walked(ways.first), second.walked(ways.second))
  matching.no_walks_are_closer(first, second, rules, ways.first, ways.second)
  if pairing.fits(paired.pairs, a, b, limit) {
    pairing.no_leash_is_shorter(a, b, paired.pairs, limit)
  }
}
