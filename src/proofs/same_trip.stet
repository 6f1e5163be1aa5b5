// A route that's recorded along a walk of another has the same walks as that one.
part of same_trip

proof fn when_walked(route: Route, again: Route, rules: Rules, way: Way) {
  require rules.allows(route, way) and again.points == route.walked(way)
  claim is_same_trip(route, again, rules)

  frechet.is_zero_to_itself(again.points, again.points.size)
  prove again.walked(Way {}) == again.points
  matching.no_walks_are_closer(route, again, rules, way, Way {})

  back = way_back(route, again, rules, way)
  prove every other: Route {
    distance(other, again, rules) == distance(other, route, rules)
  } by {
    is_no_closer_again(other, route, again, rules, way)
    is_no_closer_again(other, again, route, rules, back)
  }
}

// The walk of `again` that gives `route` back.
spec fn way_back(route: Route, again: Route, rules: Rules, way: Way) -> Way {
  opaque

  require rules.allows(route, way) and again.points == route.walked(way)
  claim rules.allows(again, result) and route.points == again.walked(result)

  back = if way.is_reversed { way } else { Way { start: route.opposite(way).start } }
  prove same_walk(route, again, rules, way, back) == Way {}
  back
}

// The walk of `route` that visits the same points as the walk `next` of `again`.
spec fn same_walk(route: Route, again: Route, rules: Rules, way: Way, next: Way) -> Way {
  require rules.allows(route, way) and again.points == route.walked(way)
  require rules.allows(again, next)
  claim rules.allows(route, result) and route.walked(result) == again.walked(next)

  facing = if next.is_reversed { route.opposite(way) } else { way }
  if next.start == 0 { facing } else { route.further(facing, next.start) }
}

proof fn is_no_closer_again(other: Route, route: Route, again: Route, rules: Rules, way: Way) {
  require rules.allows(route, way) and again.points == route.walked(way)
  claim distance(other, route, rules) <= distance(other, again, rules)

  best = matching.best_alignment(other, again, rules)
  walk = same_walk(route, again, rules, way, best.second)
  matching.no_walks_are_closer(other, route, rules, best.first, walk)
}

proof fn is_no_closer_swapped(first: Route, second: Route, rules: Rules) {
  claim distance(first, second, rules) <= distance(second, first, rules)

  best = matching.best_alignment(second, first, rules)
  (a, b) = (first.walked(best.second), second.walked(best.first))
  frechet.is_symmetric(a, b, a.size, b.size)
  matching.no_walks_are_closer(first, second, rules, best.second, best.first)
}
