import ./geometry { Point, max_coordinate }
import ./model { Sketch, Trip }
import ./route { Way }

fn compared(first: [(Int, Int)], second: [(Int, Int)], tolerance: Square) -> Paired {
  (a, b) = (Route("a", model.points(first)), Route("b", model.points(second)))
  compare(a, b, Rules {}, matching.measure(a, b, Rules {}), tolerance).printed_pairing(a, b)
}

test "a far-off point doesn't hide which way round a loop was driven" {
  block = [(0, 0), (10, 0), (10, 10), (0, 10), (0, 0)]
  expect compared(
    block,
    [(10, 0), (10, 10), (900, 900), (0, 10), (0, 0), (10, 0)],
    4,
  ).alignment.second == Way { start: 4 }
  expect compared(
    block,
    [(10, 0), (0, 0), (0, 10), (900, 900), (10, 10), (10, 0)],
    4,
  ).alignment.second == Way { is_reversed: true, start: 4 }
}

// The start for the departures, and the one that's named if no distance is chosen.
fn starts_of(first: [(Int, Int)], second: [(Int, Int)]) -> (Way?, Way) {
  (a, b) = (Route("a", model.points(first)), Route("b", model.points(second)))
  found = matching.measure(a, b, Rules {})
  (
    compare(a, b, Rules {}, found, 4).off_leash?.alignment.second,
    compare(a, b, Rules {}, found, none).on_leash.alignment.second,
  )
}

test "a loop that passes its start twice is paired from the right pass" {
  eight = [(0, 0), (9, 9), (9, -9), (0, 1), (-9, 9), (-9, -9), (0, 0)]
  driven = [(0, 0), (-9, 9), (-9, -9), (0, 1), (9, 9), (900, 0), (9, -9), (0, 0)]
  expect starts_of(eight, driven) == (Way { start: 3 }, Way { start: 3 })
  expect compared(eight, driven, 4).alignment.second == Way {}
}

test "the right pass needn't be the one that comes closest to the start" {
  eight = [(0, 0), (9, 9), (12, 0), (9, -9), (0, 1), (-9, 9), (-12, 0), (-9, -9), (0, 0)]
  driven = [
    (0, 0),
    (-9, 9),
    (-12, 0),
    (-9, -9),
    (0, 1),
    (9, 9),
    (12, 0),
    (-900, 0),
    (9, -9),
    (0, 0),
  ]
  expect starts_of(eight, driven) == (Way { start: 4 }, Way { start: 4 })
  expect compared(eight, driven, 4).alignment.second == Way {}
}

test "a route that's the same both ways isn't called reversed" {
  there_and_back = [(0, 0), (5, 0), (9, 0), (5, 0), (0, 0)]
  expect compared(there_and_back, there_and_back, 0).alignment
    == Alignment { first: Way {}, second: Way {} }
}

test "the pairs follow a walk that the rules allow, and their widest gap is the distance" (
  a: Trip,
  b: Trip,
  rules: Rules,
  tolerance: u8,
) {
  (first, second) = (a.route(), b.route())
  comparison = compare(first, second, rules, matching.measure(first, second, rules), tolerance % 32)
  found = comparison.printed_pairing(first, second)
  for paired in [found, comparison.off_leash else found] {
    expect model.drives(first, rules).has(first.walk(paired.alignment.first))
    expect model.drives(second, rules).has(second.walk(paired.alignment.second))
  }

  (first_walk, second_walk) =
    (first.walk(found.alignment.first), second.walk(found.alignment.second))
  expect found.pairs.map(pair => model.gap(first_walk[pair.first], second_walk[pair.second])).max()
    == model.distance(first, second, rules)
}

fn wide_pairs(paired: Paired, first: Route, second: Route, tolerance: Int) -> Int {
  (a, b) = (first.walk(paired.alignment.first), second.walk(paired.alignment.second))
  paired.pairs.count(pair => model.gap(a[pair.first], b[pair.second]) > tolerance)
    - model.wide_repeats(a, b, tolerance)
}

test "no direction or start would have fewer pairs depart" (
  a: Trip,
  b: Trip,
  rules: Rules,
  drawn_tolerance: u8,
) {
  (first, second, tolerance) = (a.route(), b.route(), drawn_tolerance % 32)
  comparison = compare(first, second, rules, matching.measure(first, second, rules), tolerance)
  expect wide_pairs(
    comparison.off_leash else comparison.printed_pairing(first, second),
    first,
    second,
    tolerance,
  ) == model.fewest_in_any_drive(first, second, rules, Int.max_value(), tolerance)
}

test "the printed pairing is the tidiest in its direction, from the first points if they'll do" (
  a: Trip,
  b: Trip,
  rules: Rules,
  drawn_tolerance: u8,
) {
  (first, second, tolerance) = (a.route(), b.route(), drawn_tolerance % 32)
  printed = compare(first, second, rules, matching.measure(first, second, rules), tolerance)
    .printed_pairing(first, second)
  walked = Route("walked", second.walk(printed.alignment.second))
  leash = model.distance(first, second, rules)
  driven = if printed.alignment.second.is_reversed {
    second.points.reversed()
  } else {
    second.points
  }

  will_do = model.are_loops(first.points, driven)
    and model.gap(first.points[0], driven[0]) <= tolerance
    and model.leash(first.points, driven) == leash
  if will_do {
    expect (printed.alignment.first.start, printed.alignment.second.start) == (0, 0)
  }

  kept = Rules { may_reverse: false, may_move_start: rules.may_move_start and not will_do }
  expect wide_pairs(printed, first, second, tolerance)
    == model.fewest_in_any_drive(first, walked, kept, leash, tolerance)
  expect is_tidiest(printed, first, second, kept, Limits { leash, tolerance })
}

test "the direction is the departures' if that fits, or else the tidier one from any start" (
  a: Trip,
  b: Trip,
  may_move_start: Bool,
  drawn_tolerance: u8,
) {
  (first, second, tolerance) = (a.route(), b.route(), drawn_tolerance % 32)
  rules = Rules { may_move_start }
  found = matching.measure(first, second, rules)
  comparison = compare(first, second, rules, found, tolerance)
  limits = Limits { leash: found.square, tolerance }
  forward = least_untidiness(first, second, rules, false, limits)
  backward = least_untidiness(first, second, rules, true, limits)
  expect comparison.on_leash.alignment.second.is_reversed
    == match (forward, backward, comparison.off_leash) {
      (none, _, _) => true
      (_, none, _) => false
      (_, _, some(parted)) => parted.alignment.second.is_reversed
      (some(ahead), some(back), none) => back.1 + first.points.size + second.points.size < ahead.1
    }
}

// The model only runs on a small grid, so this carries its verdicts to the rest of the plane.
test "routes are paired alike wherever they lie, and at any scale" (
  a: Trip,
  b: Trip,
  rules: Rules,
  drawn_tolerance: u8,
  offset: (Offset, Offset),
) {
  (first, second, tolerance) = (a.route(), b.route(), drawn_tolerance % 32)
  small = compare(first, second, rules, matching.measure(first, second, rules), tolerance)

  (scale, (x, y)) = (each(1, 1 << 20, 1 << 56), each(offset, (5_000_000, 5_000_000)))
  (one, other) = (moved(first, scale, x, y), moved(second, scale, x, y))
  wider = i128(scale) * scale * tolerance
  large = compare(one, other, rules, matching.measure(one, other, rules), wider)
  expect (large.printed_pairing(one, other), large.off_leash)
    == (small.printed_pairing(first, second), small.off_leash)
}

type Offset = Int where -max_coordinate / 2 <= it <= max_coordinate / 2

fn moved(route: Route, scale: Int, x: Int, y: Int) -> Route {
  Route(route.name, route.points.map(point => Point {
    x: scale * point.x + x,
    y: scale * point.y + y,
  }))
}

// Where to throw one of a trip's stops: a direction, and a power of ten for how far.
data Throw { stop: u8, toward: (model.Near, model.Near), digits: u8 }

fn thrown(trip: Trip, throws: [Throw]) -> Route {
  var points = model.drawn(trip.stops)
  for throw in throws {
    (at, reach) = (Int(throw.stop) % points.size, 3 * 10.pow(17 - Int(throw.digits) % 18))
    (x, y) = trip.stops[at]
    points[at] = Point { x: x + reach * throw.toward.0, y: y + reach * throw.toward.1 }
  }

  Route("thrown", if trip.is_closed { points + [points[0]] } else { points })
}

// The model's least, over the drives in one direction.
fn least_untidiness(
  first: Route,
  second: Route,
  rules: Rules,
  is_reversed: Bool,
  limits: Limits,
) -> (Int, i128)? {
  forward = Rules { ..rules, may_reverse: false }
  driven = Route("driven", if is_reversed { second.points.reversed() } else { second.points })
  model.drives(first, forward)
    .flat_map(one => {
      model.drives(driven, forward)
        .filter_map(other => model.least_untidiness(one, other, limits.leash, limits.tolerance))
    })
    .min()
}

// Whether it has as few wide pairs as any pairing that fits the leash, and then as little total
// gap, give or take a millionth for each pair. Unless the rules let it reverse, that's just among
// those in its own direction.
fn is_tidiest(paired: Paired, first: Route, second: Route, rules: Rules, limits: Limits) -> Bool {
  (a, b) = (first.walk(paired.alignment.first), second.walk(paired.alignment.second))
  counted = paired.pairs[if model.are_loops(a, b) { 1 } else { 0 }..]
  (wide, total) = model.untidiness(
    counted.map(pair => model.square(a[pair.first], b[pair.second])),
    limits.tolerance,
  )
  (fewest, least) = [false, true]
      .filter(
        is_reversed => rules.may_reverse or is_reversed == paired.alignment.second.is_reversed
      )
      .filter_map(is_reversed => least_untidiness(first, second, rules, is_reversed, limits))
      .min()
    else return false
  wide == fewest and total <= least + a.size + b.size
}

test "gaps of any size, side by side, all count toward the total" (
  a: Trip,
  b: Trip,
  throws: [Throw; 3],
  rules: Rules,
  tolerance: u8,
) {
  (first, second) = (thrown(a, throws[2..each(2, 3)]), thrown(b, throws[..each(1, 2)]))
  found = matching.measure(first, second, rules)
  printed = compare(first, second, rules, found, none).printed_pairing(first, second)
  expect is_tidiest(printed, first, second, rules, Limits {
    leash: found.square,
    tolerance: found.square,
  })

  loose = Limits { leash: max_square, tolerance: tolerance % 32 }
  if compare(first, second, rules, found, loose.tolerance).off_leash is some(paired) {
    expect is_tidiest(paired, first, second, rules, loose)
  }
}

fn is_called_reversed(first: Route, second: Route, rules: Rules, tolerance: Square) -> Bool {
  found = matching.measure(first, second, rules)
  compare(first, second, rules, found, tolerance).on_leash.alignment.second.is_reversed
}

test "the order in which gaps are added up doesn't break a tie between the directions" {
  crossing = [(3, -1), (1, 1), (2, 3)]
  expect not compared([(-2, 2)], crossing, 4).alignment.second.is_reversed
}

test "a tie goes to the forward direction, even from a start that wasn't a likely one" {
  expect not compared(
    [(1, 2), (0, 1), (0, 2), (1, 2)],
    [(0, 2), (2, 2)],
    1,
  ).alignment.second.is_reversed
}

test "nothing is called the reverse of a there-and-back route, whichever end is nearer its start" {
  expect not compared([(0, 1), (1, -1), (0, 1)], [(0, 0), (-1, -1)], 4).alignment.second.is_reversed
}

test "a there-and-back route has no direction, wherever it starts" (
  out: Sketch,
  other: Trip,
  tolerance: u8,
) {
  points = model.drawn(out)
  there_and_back = Route("there and back", points + points.reversed()[1..])
  for drive in model.drives(there_and_back, Rules { may_reverse: false }) {
    route = Route("drive", drive)
    expect not is_called_reversed(route, other.route(), Rules {}, tolerance % 32)
    expect not is_called_reversed(other.route(), route, Rules {}, tolerance % 32)
  }
}

test "a route and its reverse aren't both called reversed" (
  a: Trip,
  b: Trip,
  rules: Rules,
  tolerance: u8,
) {
  (first, forward) = (a.route(), b.route())
  backward = Route("backward", forward.points.reversed())
  expect not is_called_reversed(first, forward, rules, tolerance % 32)
    or not is_called_reversed(first, backward, rules, tolerance % 32)
}
