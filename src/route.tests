import ./matching { Rules }
import ./model { Trip }

test "a route is the same both ways if one of its drives is its reverse" (
  trip: Trip,
  may_move_start: Bool,
) {
  (route, rules) = (trip.route(), Rules { may_reverse: false, may_move_start })
  expect route.is_same_both_ways(rules.start_count(route))
    == model.drives(route, rules).has(route.points.reversed())
}
