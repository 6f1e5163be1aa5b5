// Quick checks that rule out most pairs of routes without walking them.
import ./frechet
import ./geometry { Point, Square, squared_gap }
import ./matching { Alignment, Rules }
import ./route { Route, Way }

part proofs/bounds

// A square that the distance is at least, which takes the same time however long the routes are.
pub fn lower_bound(first: Route, second: Route, rules: Rules) -> Square {
  claim result <= matching.distance(first, second, rules)

  max(by_boxes(first, second, rules), by_ends(first, second, rules))
}

// Every point is paired with one that's in the other route's box.
fn by_boxes(first: Route, second: Route, rules: Rules) -> Square {
  claim result <= matching.distance(first, second, rules)

  proof overhang_is_a_bound(first, second, matching.best_alignment(first, second, rules))
  max(first.outline.overhang(second.outline), second.outline.overhang(first.outline))
}

// Unless a start can move, the ends of one route are paired with the ends of the other.
fn by_ends(first: Route, second: Route, rules: Rules) -> Square {
  claim result <= matching.distance(first, second, rules)

  if rules.starts_to_try(first, second) > 1 { return 0 }
  spec best = matching.best_alignment(first, second, rules)
  proof frechet.covers_the_ends(first.walked(best.first), second.walked(best.second))

  (a_start, a_end) = (first.points[0], first.points[first.points.size - 1])
  (b_start, b_end) = (second.points[0], second.points[second.points.size - 1])
  forward = max(squared_gap(a_start, b_start), squared_gap(a_end, b_end))
  backward = max(squared_gap(a_start, b_end), squared_gap(a_end, b_start))
  if rules.may_reverse { min(forward, backward) } else { forward }
}
