import ./model { Trip }

type Trips = List<Trip> where it.size <= 6

// This reads the printed report, so it covers the code between the proved groups and the user.
test "each route is listed once, and is under a representative only if it's within the distance" (
  trips: Trips,
  rules: Rules,
  drawn_distance: u8,
) {
  routes = List.filled_by(trips.size, index => trips[index].route("{index}"))
  distance = Int(drawn_distance % 6)
  within = Length.read("{distance}") else panic("that's a length")
  var listed = List<Int>(), representative: Int? = none
  for line in on_groups(routes, Settings { rules, within, shows_pairs: false }).lines() {
    if line.starts_with("Group") {
      representative = line.words().last()?.to_int()
      listed.push(representative else panic("a group is named for a route"))
    } else if line == "Outliers" {
      representative = none
    } else if line.cut(':').0.trim().to_int() is some(index) {
      listed.push(index)
      if representative is some(first) {
        square = model.distance(routes[first], routes[index], rules)
        expect square <= distance * distance
        expect line.contains("(squared {square}) from {first}")
      }
    } else if line.contains("departs") {
      expect representative is none
    }
  }

  expect listed.sorted() == List.filled_by(routes.size, index => index)
}

// The point numbers in one column of a printed pairing, with repeats left out.
fn visited(rows: [Str], word: Int) -> List<Int> {
  var numbers = rows.map(row => row.words().get(word)?.to_int() else panic("a row has two points"))
  numbers.dedup()
  numbers
}

// Every order in which the rules let a route's point numbers be visited.
fn orders(route: Route, rules: Rules) -> List<List<Int>> {
  var numbers = List.filled_by(route.points.size, index => (index + 1, 0))
  if route.points.first() == route.points.last() { numbers[numbers.size - 1] = (1, 0) }
  model.drives(Route("numbers", model.points(numbers)), rules).map(drive => {
    var order = drive.map(point => Int(point.x))
    order.dedup()
    order
  })
}

test "a printed pairing names every point, in an order that can be driven" (
  a: Trip,
  b: Trip,
  rules: Rules,
) {
  (first, second) = (a.route(), b.route())
  text = on_two(first, second, rules, none)
  rows = text.lines()[3..]
  expect orders(first, rules).has(visited(rows, 0))
  expect orders(second, rules).has(visited(rows, 2))
}
