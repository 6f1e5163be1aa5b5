import ./model { Trip }

fn bound(first: [(Int, Int)], second: [(Int, Int)]) -> Square {
  lower_bound(Route("a", model.points(first)), Route("b", model.points(second)), Rules {})
}

test "a route that sticks out of the other's box is ruled out" {
  expect bound([(0, 0), (10, 0)], [(0, 0), (5, 7), (10, 0)]) == 49
  expect bound([(0, 0), (13, 4), (5, 0), (0, 0)], [(0, 0), (10, 0), (0, 0)]) == 25
}

test "routes in the same box are told apart by their ends" {
  expect bound([(0, 0), (10, 10)], [(0, 10), (10, 0)]) == 100
}

test "reversed trips and loops that start elsewhere aren't ruled out" {
  expect bound([(0, 0), (10, 10)], [(10, 10), (0, 0)]) == 0
  expect bound([(0, 0), (9, 0), (9, 9), (0, 0)], [(9, 9), (0, 0), (9, 0), (9, 9)]) == 0
}

test "the bound is never over the model's distance" (a: Trip, b: Trip, rules: Rules) {
  expect lower_bound(a.route(), b.route(), rules) <= model.distance(a.route(), b.route(), rules)
}
