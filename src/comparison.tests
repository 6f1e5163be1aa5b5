import ./model { Trip }
import ./route { Way }

fn compared(first: [(Int, Int)], second: [(Int, Int)], tolerance: Square) -> Paired {
  (a, b) = (Route("a", model.points(first)), Route("b", model.points(second)))
  compare(a, b, Rules {}, matching.measure(a, b, Rules {}), tolerance).on_leash
}

test "a far-off point doesn't hide which way round a loop was driven" {
  block = [(0, 0), (10, 0), (10, 10), (0, 10), (0, 0)]
  expect compared(
    block,
    [(10, 0), (10, 10), (900, 900), (0, 10), (0, 0), (10, 0)],
    4,
  ).alignment.second == Way { start: 4 }
  expect compared(
    block,
    [(10, 0), (0, 0), (0, 10), (900, 900), (10, 10), (10, 0)],
    4,
  ).alignment.second == Way { is_reversed: true, start: 4 }
}

test "a loop that passes its start twice is paired from the right pass" {
  eight = [(0, 0), (9, 9), (9, -9), (0, 1), (-9, 9), (-9, -9), (0, 0)]
  driven = [(0, 0), (-9, 9), (-9, -9), (0, 1), (9, 9), (900, 0), (9, -9), (0, 0)]
  expect compared(eight, driven, 4).alignment.second == Way { start: 3 }
}

test "a route that's the same both ways isn't called reversed" {
  there_and_back = [(0, 0), (5, 0), (9, 0), (5, 0), (0, 0)]
  expect compared(there_and_back, there_and_back, 0).alignment
    == Alignment { first: Way {}, second: Way {} }
}

test "the pairs follow a walk that the rules allow, and their widest gap is the distance" (
  a: Trip,
  b: Trip,
  rules: Rules,
  tolerance: u8,
) {
  (first, second) = (a.route(), b.route())
  found =
    compare(first, second, rules, matching.measure(first, second, rules), tolerance % 32).on_leash
  (first_walk, second_walk) =
    (first.walk(found.alignment.first), second.walk(found.alignment.second))
  expect model.drives(first, rules).has(first_walk) and model.drives(second, rules).has(second_walk)
  expect found.pairs.map(pair => model.gap(first_walk[pair.first], second_walk[pair.second])).max()
    == model.distance(first, second, rules)
}
