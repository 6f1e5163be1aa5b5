import ./geometry { max_square }
import ./model { Sketch, drawn, points }

test "a long leash doesn't let the walkers drift apart where they needn't" {
  planned = points([(0, 0), (10, 0), (20, 0), (30, 0)])
  driven = points([(0, 0), (10, 0), (20, 0), (20, 90), (21, 0), (30, 0)])
  pairs =
    tidiest(planned, driven, Limits { leash: 8100, tolerance: 4 })?.pairs else panic("it fits")
  expect pairs.map(pair => (Int(pair.first), Int(pair.second)))
    == [(0, 0), (1, 1), (2, 2), (2, 3), (2, 4), (3, 5)]
}

test "a pairing fits the shortest leash, with as few wide pairs as the model's" (
  first: Sketch,
  second: Sketch,
  tolerance: u8,
) {
  (a, b) = (drawn(first), drawn(second))
  leash = model.leash(a, b)
  pairing =
    tidiest(a, b, Limits { leash, tolerance: tolerance % 32 }) else panic("the leash is enough")
  gaps = pairing.pairs.map(pair => model.gap(a[pair.first], b[pair.second]))
  expect gaps.max() == leash
  expect gaps.count(gap => gap > tolerance % 32) == pairing.cost.wide_pairs
  expect model.fewest_wide_pairs(a, b, leash, tolerance % 32) == pairing.cost.wide_pairs
}

test "with no leash, the limit on wide pairs is exact" (
  first: Sketch,
  second: Sketch,
  drawn_tolerance: u8,
) {
  (a, b, tolerance) = (drawn(first), drawn(second), drawn_tolerance % 32)
  fewest = model.fewest_wide_pairs(a, b, Int.max_value(), tolerance) else panic("anything fits")
  limits = Limits { leash: max_square, tolerance, most_wide: fewest }
  expect tidiest(a, b, limits)?.cost.wide_pairs == fewest
  expect tidiest(a, b, Limits { ..limits, most_wide: fewest - 1 }) is none
}

test "with no wide pairs, a pairing has the model's least total gap" (
  first: Sketch,
  second: Sketch,
) {
  (a, b) = (drawn(first), drawn(second))
  leash = model.leash(a, b)
  pairs = tidiest(a, b, Limits { leash, tolerance: leash })?.pairs else panic("the leash is enough")
  var total = 0.0
  for pair in pairs {
    total += F64(model.gap(a[pair.first], b[pair.second])).sqrt()
  }

  // The model adds up the gaps from the other end, so it may round differently.
  least = model.least_total_gap(a, b, leash) else panic("the leash is enough")
  expect (total - least).abs() < 1e-12
}
