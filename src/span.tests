import ./model

fn block() -> Route {
  Route("block", model.points([(0, 0), (9, 0), (9, 9), (0, 9), (0, 0)]))
}

test "a span is in the file's order, whichever way the route is walked" {
  trip = Route("trip", model.points([(0, 0), (1, 0), (2, 0), (3, 0)]))
  expect of(trip, Way {}, 0, 2) == :between(0, 2)
  expect of(trip, Way { is_reversed: true }, 0, 2) == :between(1, 3)
  expect of(trip, Way { is_reversed: true }, 3, 3) == :one(0)
}

test "a span of a loop can run on through its first point" {
  expect of(block(), Way { start: 2 }, 1, 3) == :between(3, 1)
  expect of(block(), Way { is_reversed: true, start: 2 }, 1, 3) == :between(3, 1)
  expect of(block(), Way {}, 4, 4) == :one(0)
  expect of(block(), Way { start: 2 }, 0, 4) == :all
}
