import ./model { Sketch, drawn, points }

test "a walker may wait for the other" {
  sparse = points([(0, 0), (4, 0)])
  dense = points([(0, 1), (1, 1), (3, 1), (4, 1)])
  expect distance_by_table(sparse, dense, max_square) == 2
}

test "the order of the points matters" {
  straight = points([(0, 0), (5, 0), (10, 0), (15, 0)])
  doubling_back = points([(0, 0), (10, 0), (5, 0), (15, 0)])
  expect distance_by_table(straight, doubling_back, max_square) == 25
}

test "matches the model, right up to the limit" (first: Sketch, second: Sketch) {
  (a, b) = (drawn(first), drawn(second))
  expected = model.leash(a, b)
  expect distance_by_table(a, b, max_square) == expected
  expect distance_by_table(a, b, expected) == expected
  if expected > 0 { expect distance_by_table(a, b, expected - 1) is none }
}
