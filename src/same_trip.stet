// A trip is the same trip when it's driven backward, and a loop when it starts somewhere else.
// These lemmas say so of the points as a file has them, without the program's terms for walks.
import ./frechet
import ./matching { Rules, distance }
import ./route { Route, Way }

part proofs/same_trip

// The two are no distance apart, and every other route is as far from one as from the other.
pub spec fn is_same_trip(route: Route, again: Route, rules: Rules) -> Bool {
  distance(route, again, rules) == 0 and every other: Route {
    distance(other, again, rules) == distance(other, route, rules)
  }
}

pub proof fn when_driven_backward(route: Route, back: Route, rules: Rules) {
  require rules.may_reverse and back.points == route.points.reversed()
  claim is_same_trip(route, back, rules)

  when_walked(route, back, rules, Way { is_reversed: true })
}

pub proof fn when_started_elsewhere(route: Route, moved: Route, rules: Rules, start: Size) {
  spec last = route.points.size - 1

  require rules.may_move_start and route.points[0] == route.points[last] and start < last
  require moved.points == route.points[start..last] + route.points[..start + 1]

  claim is_same_trip(route, moved, rules)

  when_walked(route, moved, rules, Way { start })
}

// It doesn't matter which route is named first.
pub proof fn in_either_order(first: Route, second: Route, rules: Rules) {
  claim distance(first, second, rules) == distance(second, first, rules)

  is_no_closer_swapped(first, second, rules)
  is_no_closer_swapped(second, first, rules)  // So neither is less than the other.
}

// Nothing else brings routes closer: with no start to move, they're walked from end to end.
pub proof fn unless_a_loop_may_move(first: Route, second: Route, rules: Rules) {
  spec a = first.points
  spec b = second.points

  require not rules.may_move_start or (a[0] != a[a.size - 1] and b[0] != b[b.size - 1])

  claim distance(first, second, rules)
    == if rules.may_reverse {
      min(frechet.distance(a, b), frechet.distance(a, b.reversed()))
    } else {
      frechet.distance(a, b)
    }
}
