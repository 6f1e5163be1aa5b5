import ./model { Trip }

type Trips = List<Trip> where it.size <= 6

// This reads the printed report, so it covers the code between the proved groups and the user.
test "each route is listed once, and is under a representative only if it's within the distance" (
  trips: Trips,
  rules: Rules,
  drawn_distance: u8,
) {
  routes = List.filled_by(trips.size, index => trips[index].route("{index}"))
  distance = Int(drawn_distance % 6)
  within = Length.read("{distance}") else panic("that's a length")
  var listed = List<Int>(), representative: Int? = none
  for line in on_groups(routes, Settings { rules, within, shows_pairs: false }).lines() {
    if line.starts_with("Group") {
      representative = line.words().last()?.to_int()
      listed.push(representative else panic("a group is named for a route"))
    } else if line == "Outliers" {
      representative = none
    } else if line.cut(':').0.trim().to_int() is some(index) {
      listed.push(index)
      if representative is some(first) {
        square = model.distance(routes[first], routes[index], rules)
        expect square <= distance * distance
        expect line.contains("(squared {square}) from {first}")
      }
    } else if line.contains("departs") {
      expect representative is none
    }
  }

  expect listed.sorted() == List.filled_by(routes.size, index => index)
}
