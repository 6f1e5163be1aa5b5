import ./geometry { max_square }
import ./model { LongSketch, drawn, points }

test "matches the table of leashes, right up to the limit" (first: LongSketch, second: LongSketch) {
  (a, b) = (drawn(first), drawn(second))
  expected = frechet.distance_by_table(a, b, max_square) else panic("any leash fits that")
  expect distance_within(a, b, each(expected, expected + 1, max_square)) == expected
  expect fits(a, b, expected)
  if expected > 0 {
    expect distance_within(a, b, expected - 1) is none and not fits(a, b, expected - 1)
  }
}

test "rules out as many ranges of starts as the table does" (
  first: LongSketch,
  second: LongSketch,
  picks: (u8, u8),
) {
  (a, b, limit) = (drawn(first), drawn(second), picks.0 % 80)
  size = 1 + Int(picks.1) % b.size
  expect might_fit(a, b, size, limit) == (frechet.bound_by_table(a, b, size, limit) is not none)
}

// The edges pass on each side of the two waits, which can't be reached on a leash under 200.
test "the table settles a leash that the search gives up on" {
  wait = List.filled(60, (-10, 0))
  a = points([(0, 0), (10, 0)] + wait + [(0, 0)])
  b = points([(10, 0), (0, 10)] + wait + [(10, 0)])
  expect verdict(a, b, 0, 199) is none
  expect not fits(a, b, 199) and not might_fit(a, b, b.size, 199)
  expect distance_within(a, b, each(200, max_square)) == 200 and distance_within(a, b, 199) is none
}
