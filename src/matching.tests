import ./model { Trip }

fn route(coordinates: [(Int, Int)]) -> Route { Route("route", model.points(coordinates)) }

fn block() -> Route { route([(0, 0), (10, 0), (10, 10), (0, 10), (0, 0)]) }

test "a reversed trip matches, unless the rules forbid it" {
  (there, back) = (route([(0, 0), (5, 1), (9, 0)]), route([(9, 0), (5, 1), (0, 0)]))
  expect measure(there, back, Rules {}).square == 0
  expect measure(there, back, Rules { may_reverse: false }).square == 81
}

test "a loop matches from another start, unless the rules forbid it" {
  moved = route([(10, 10), (0, 10), (0, 0), (10, 0), (10, 10)])
  expect measure(block(), moved, Rules {}).square == 0
  expect measure(block(), moved, Rules { may_move_start: false }).square == 200
}

test "a route that nearly closes matches a loop that starts elsewhere" {
  nearly = route([(10, 10), (10, 0), (0, 0), (0, 10), (9, 10)])
  expect measure(block(), nearly, Rules {}).square == 1
  expect measure(nearly, block(), Rules {}).square == 1
}

test "matches the model either way round, right up to the limit" (a: Trip, b: Trip, rules: Rules) {
  expected = model.distance(a.route(), b.route(), rules)
  expect measure(a.route(), b.route(), rules).square == expected
  expect within(b.route(), a.route(), rules, expected)?.square == expected
  if expected > 0 {
    expect within(a.route(), b.route(), rules, expected - 1) is none
  }
}

test "a route is the same trip however it's driven" (trip: Trip) {
  for points in model.drives(trip.route(), Rules {}) {
    expect within(trip.route(), Route("again", points), Rules {}, 0) is not none
  }
}
