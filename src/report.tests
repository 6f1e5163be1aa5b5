import ./model { Trip }
import ./pairing
import ./route { Way }

type Trips = List<Trip> where it.size <= 6

// This reads the printed report, so it covers the code between the proved groups and the user.
test "each route is listed once, and is under a representative only if it's within the distance" (
  trips: Trips,
  rules: Rules,
  drawn_distance: u8,
) {
  routes = List.filled_by(trips.size, index => trips[index].route("{index}"))
  distance = Int(drawn_distance % 6)
  tolerance = whole(distance)
  var listed = List<Int>(), representative: Int? = none
  for line in on_groups(routes, Settings { rules, tolerance, shows_pairs: false }).lines() {
    if line.starts_with("Group") {
      representative = line.words().last()?.to_int()
      listed.push(representative else panic("a group is named for a route"))
    } else if line == "Outliers" {
      representative = none
    } else if line.cut(':').0.trim().to_int() is some(index) {
      listed.push(index)
      if representative is some(first) {
        square = model.distance(routes[first], routes[index], rules)
        expect square <= distance * distance
        expect line.contains("(squared {square}) from {first}")
      }
    } else if line.contains("departs") {
      expect representative is none
    }
  }

  expect listed.sorted() == List.filled_by(routes.size, index => index)
}

// The point numbers in one column of a printed pairing, with repeats left out.
fn visited(rows: [Str], word: Int) -> List<Int> {
  var numbers = rows.map(row => row.words().get(word)?.to_int() else panic("a row has two points"))
  numbers.dedup()
  numbers
}

// Every order in which the rules let a route's point numbers be visited.
fn orders(route: Route, rules: Rules) -> List<List<Int>> {
  var numbers = List.filled_by(route.points.size, index => (index + 1, 0))
  if route.points.first() == route.points.last() { numbers[numbers.size - 1] = (1, 0) }
  model.drives(Route("numbers", model.points(numbers)), rules).map(drive => {
    var order = drive.map(point => Int(point.x))
    order.dedup()
    order
  })
}

test "a printed pairing names every point, in an order that can be driven" (
  a: Trip,
  b: Trip,
  rules: Rules,
) {
  (first, second) = (a.route(), b.route())
  text = on_two(first, second, rules, none)
  rows = text.lines()[3..]
  expect orders(first, rules).has(visited(rows, 0))
  expect orders(second, rules).has(visited(rows, 2))
}

fn whole(distance: Int) -> Length { Length.read("{distance}") else panic("that's a length") }

fn measured(first: Route, second: Route, rules: Rules) -> Text {
  square = model.distance(first, second, rules)
  "{second.name}: {model.root(square)} (squared {square}) from {first.name}"
}

test "the groups, the outliers and what each is measured against are the model's" (
  trips: Trips,
  rules: Rules,
  drawn_distance: u8,
) {
  routes = List.filled_by(trips.size, index => trips[index].route("{index}"))
  (indexes, distance) = (List.filled_by(routes.size, index => index), Int(drawn_distance % 6))
  leaders = model.representatives(routes, rules, distance * distance)
  repeated = indexes.filter(index => leaders.count(leader => leader == index) > 1)
  alone = indexes.filter(index => leaders.count(leader => leader == index) == 1)

  var expected = List<Text>()
  for at, leader in repeated {
    members = indexes.filter(index => index != leader and leaders[index] == leader)
    expected += ["", "Group {at + 1}: {members.size + 1} routes around {leader}"]
    expected += members.map(index => "  {measured(routes[leader], routes[index], rules)}")
  }

  if not alone.is_empty() { expected += ["", "Outliers"] }
  for index in alone {
    others = if repeated.is_empty() { alone.filter(other => other != index) } else { repeated }
    expected.push(
      match others.min_by(other => model.distance(routes[other], routes[index], rules)) {
        some(other) => "  {measured(routes[other], routes[index], rules)}"
        none => "  {index}: there's no other route"
      }
    )
  }

  // The tests below read what's left out here: how each route was lined up, and where it departs.
  text = on_groups(routes, Settings { rules, tolerance: whole(distance), shows_pairs: false })
  lines = text.lines()
  expect lines[1..].filter(line => not line.starts_with("    ")).map(line => "{line.cut(',').0}")
    == expected
  expect lines[0].words().filter_map(word => word.to_int())
    == [routes.size, repeated.size, alone.size]
}

// The number of the point at each step of a walk, worked out without the program's `index_at`.
fn numbers(route: Route, way: Way) -> List<Int> {
  var all = List.filled_by(route.points.size, index => index + 1)
  if route.points.first() == route.points.last() { all[all.size - 1] = 1 }
  if way.is_reversed { all.reverse() }
  for _ in 0..way.start { all = all[1..] + [all[1]] }
  all
}

// A pair, with the numbers of its two points.
data Row { pair: pairing.Pair, first: Int, second: Int, square: Int }

fn rows_of(paired: Paired, first: Route, second: Route) -> List<Row> {
  (a, b) = (numbers(first, paired.alignment.first), numbers(second, paired.alignment.second))
  paired.pairs.map(pair => {
    square = model.gap(first.points[a[pair.first] - 1], second.points[b[pair.second] - 1])
    Row { pair, first: a[pair.first], second: b[pair.second], square }
  })
}

fn place(route: Route, number: Int) -> Text {
  "{number} ({route.points[number - 1].x},{route.points[number - 1].y})"
}

// Words the numbers at the steps of a walk that a stretch takes in.
fn worded(steps: [Int], walk: [Int], is_reversed: Bool) -> Text {
  (from, to) = (steps[0], steps[steps.size - 1])
  if from == to { return "point {walk[from]}" }
  if from == 0 and to == walk.size - 1 { return "every point" }
  if is_reversed {
    "points {walk[to]} to {walk[from]}"
  } else {
    "points {walk[from]} to {walk[to]}"
  }
}

// What should be said of the pairings that `compare` picks, a line at a time and with no padding.
fn described(first: Route, second: Route, found: Match, settings: Settings) -> List<Text> {
  tolerance = settings.tolerance.limit()
  compared = comparison.compare(first, second, settings.rules, found, tolerance)
  printed = compared.printed_pairing(first, second)
  (ways, table) = (printed.alignment, rows_of(printed, first, second))
  var headline = measured(first, second, settings.rules)
  if ways.second.is_reversed { headline += ", reversed" }
  if ways.second.start > 0 { headline += ", starting at its point {table[0].second}" }
  if table[0].first != 1 {
    headline += ", starting at point {table[0].first} of {first.name}"
  }

  var lines: List<Text> = [headline]
  paired = compared.off_leash else printed
  (a, b) = (numbers(first, paired.alignment.first), numbers(second, paired.alignment.second))
  for run in rows_of(paired, first, second).chunks_by(row => row.square > tolerance) {
    widest = run.max_by(row => row.square) else panic("a run has a row")
    if widest.square <= tolerance { continue }
    own = worded(run.map(row => Int(row.pair.second)), b, paired.alignment.second.is_reversed)
    beside = worded(run.map(row => Int(row.pair.first)), a, false)
    ends = "from {place(second, widest.second)} to {place(first, widest.first)}"
    lines.push("departs at {own}, beside {beside} of {first.name}")
    lines.push("widest gap {model.root(widest.square)}, {ends}")
  }

  lines.push("{first.name} {second.name} gap")
  lines + table.map(
    row => "{place(first, row.first)} {place(second, row.second)} {model.root(row.square)}"
  )
}

fn unpadded(text: Str) -> List<Text> {
  text.lines().filter(line => not line.is_blank()).map(line => line.words().list().join(" "))
}

test "compare words its verdict, departures and pairs rightly" (
  a: Trip,
  b: Trip,
  rules: Rules,
  drawn_distance: u8,
) {
  (first, second, distance) = (a.route("a"), b.route("b"), Int(drawn_distance % 6))
  settings = Settings { rules, tolerance: whole(distance), shows_pairs: true }
  var expected = described(first, second, matching.measure(first, second, rules), settings)
  is_same = model.distance(first, second, rules) <= distance * distance
  expected.insert(1, "{if is_same { "The" } else { "Not the" }} same trip within {distance}.")
  expect unpadded(on_two(first, second, rules, whole(distance))) == expected
  expect expected[2].starts_with("departs") == not is_same
}

test "group words each route's departures and pairs rightly" (
  trips: Trips,
  rules: Rules,
  drawn_distance: u8,
) {
  routes = List.filled_by(trips.size, index => trips[index].route("r{index}"))
  settings = Settings { rules, tolerance: whole(drawn_distance % 6), shows_pairs: true }
  listed = listing.of(routes, rules, settings.tolerance.limit())
  var expected = List<Text>()
  for group in listed.groups {
    for member in group.members {
      expected += described(
        routes[group.representative],
        routes[member.index],
        member.found,
        settings,
      )
    }
  }

  for outlier in listed.outliers {
    nearest = outlier.nearest else return
    expected += described(routes[nearest.index], routes[outlier.index], nearest.found, settings)
  }

  entries = on_groups(routes, settings).lines().filter(line => line.starts_with("  "))
  expect unpadded(entries.join("\n")) == expected
}

type Few = Int where 0 <= it <= 12

// A planned route, and how it was driven: `strays` stops in a row are far off course. There are
// two or more good stops on each side of those, so only one pairing makes sense.
data Detour { before: Few, strays: Few, after: Few, is_loop: Bool, drive: u8, wobble: u8 }

// This doesn't take the pairing from the program, so it also checks which one is picked.
test "a planted detour is found at just its points, however the route was driven" (detour: Detour) {
  (from, to) = (detour.before + 2, detour.before + 2 + detour.strays)
  var plan = List.filled_by(to + 3 + detour.after, stop => (100 * stop, 7 * stop * stop))
  var actual = List.filled_by(plan.size, stop => {
    is_stray = from <= stop <= to
    (
      plan[stop].0,
      plan[stop].1 + if is_stray { 9000 + 500 * stop } else { (detour.wobble + stop) % 3 },
    )
  })

  if detour.is_loop {
    plan.push(plan[0])
    actual.push(actual[0])
  }

  drives = model.drives(Route("actual", model.points(actual)), Rules {})
  drive = Int(detour.drive) % drives.size
  is_reversed = drive >= drives.size / 2
  (planned, driven) = (Route("plan", model.points(plan)), Route("van", drives[drive]))
  in_file = model.points([actual[from], actual[to]]).map(point => {
    1 + (driven.points.find(point) else panic("a drive has every point"))
  })

  (low, high) = if is_reversed { (in_file[1], in_file[0]) } else { (in_file[0], in_file[1]) }
  lines = unpadded(on_two(planned, driven, Rules {}, whole(2)))
  expect lines[2..5] == [
    if from == to {
      "departs at point {low}, beside point {from + 1} of plan"
    } else {
      "departs at points {low} to {high}, beside points {from + 1} to {to + 1} of plan"
    },
    "widest gap {9000 + 500 * to}, from {place(driven, in_file[1])} to {place(planned, to + 1)}",
    "plan van gap",
  ]
}

// The block is so narrow that a stray stop is often nearer some other stop than its own.
test "a loop's stray stops make its one departure, wherever the plan and the van set off" (
  length: Few,
  strays: Few,
  drives: (u8, u8),
) {
  side = List.filled_by(length + 3, stop => 100 * stop)
  plan = side.map(x => (x, 0)) + side.reversed().map(x => (x, 100))
  count = 1 + strays % (side.size - 1)
  actual =
    List.filled_by(plan.size, stop => if stop < count { (side[stop], -900) } else { plan[stop] })
  (planned, driven) = (drive_round("plan", plan, drives.0), drive_round("van", actual, drives.1))

  text = on_two(planned, driven, Rules {}, whole(10))
  departures = text.lines().filter(line => line.contains("departs"))
  expect departures.size == 1

  ends = departures[0].cut(',').0.words().filter_map(word => word.to_int())
  var number = ends[0], named = Set.of([ends[0]])
  while number != ends[ends.size - 1] {
    number = number % plan.size + 1
    named.add(number)
  }

  numbers = List.filled_by(plan.size, index => index + 1)
  expect named == Set.of(numbers.filter(stop => driven.points[stop - 1].y < 0))
}

fn drive_round(name: Str, stops: [(Int, Int)], drive: Int) -> Route {
  drives = model.drives(Route(name, model.points(stops + [stops[0]])), Rules {})
  Route(name, drives[drive % drives.size])
}

test "a filled route has the model's points, by the model's names" (
  sketch: model.Sketch,
  thousandths: model.Stride,
) {
  route = Route("trip", model.drawn(sketch)).filled(model.step(thousandths))
  expect List.filled_by(route.points.size, index => (label(route, index), route.points[index]))
    == model.filled(model.drawn(sketch), thousandths)
}

test "a loop's last leg is named for its last numbered point, and a departure can run on from it" {
  (plan, van) = (
    Route("plan", model.points([(0, 0), (20, 0), (20, 20), (0, 20), (0, 0)])),
    Route("van", model.points([(-6, -8), (20, 0), (20, 20), (0, 20), (-6, -8)])),
  )

  step = model.step(15_000)
  expect unpadded(on_two(plan.filled(step), van.filled(step), Rules {}, whole(2)))[2..4] == [
    "departs at points 4+1/2 to 1+1/2, beside points 4+1/2 to 1+1/2 of plan",
    "widest gap 10, from 1 (-6,-8) to 1 (0,0)",
  ]
}

test "a trip can start beside a point that was added to a loop" {
  block = Route("block", model.points([(0, 0), (20, 0), (20, 20), (0, 0)]))
  open = Route("open", model.points([(10, 0), (20, 0), (20, 20), (0, 0), (9, 0)]))
  step = model.step(10_000)
  expect on_two(block.filled(step), open.filled(step), Rules {}, none).lines()[0]
    == "open: 1 (squared 1) from block, starting at point 1+1/2 of block"
}

// Loops whose first points are often within the chosen distance, and often just over it.
test "loops that set off together name no start, unless that would need a longer leash" (
  trips: [Trip; 2],
  rules: Rules,
  drawn_distance: u8,
) {
  [a, b] = trips.map(trip => Trip { ..trip, is_closed: true }) else panic("there are two")
  (routes, distance) = ([a.route("a"), b.route("b")], Int(drawn_distance % 9))
  if model.gap(routes[0].points[0], routes[1].points[0]) > distance * distance { return }

  settings = Settings { rules, tolerance: whole(distance), shows_pairs: each(false, true) }
  text = on_groups(routes, settings) + on_two(routes[0], routes[1], rules, whole(distance))
  for line in text.lines().filter(line => line.contains("squared")) {
    driven = if line.contains("reversed") { routes[1].points.reversed() } else { routes[1].points }
    expect line.contains("starting")
      == (model.leash(routes[0].points, driven) > model.distance(routes[0], routes[1], rules))
  }
}
