import ./matching { Rules }
import ./model { Reach, TripOf }

// The number of each spike, and where it goes.
fn found(points: [(Int, Int)], limit: Square) -> List<(Int, (Int, Int))> {
  find(Route("trip", model.points(points)), limit)
    .map(spike => (spike.index + 1, (Int(spike.to.x), Int(spike.to.y))))
}

test "a spike is over the distance from both neighbors, which are within it of each other" {
  expect found([(0, 0), (0, 50), (6, 8)], 100) == [(2, (3, 4))]
  expect found([(0, 0), (0, 50), (10, 1)], 100) == []
  expect found([(0, 0), (0, 10), (0, -1)], 100) == []
  expect found([(0, -1), (0, 10), (0, 0)], 100) == []
  expect found([(0, 0), (1, 10), (0, -1)], 100) == [(2, (0, 0))]
}

test "a trip's ends aren't spikes, and nor are two stray points that are near each other" {
  expect found([(900, 900), (0, 0), (1, 0), (2, 0), (-900, 900)], 100) == []
  expect found([(0, 0), (900, 900), (901, 900), (1, 0)], 100) == []
  expect found([(0, 0), (900, 900)], 100) == []
  expect found([(0, 0)], 0) == []
}

test "a loop's start can be a spike, and is found once" {
  expect found([(900, 900), (0, 0), (5, 5), (0, 8), (900, 900)], 100) == [(1, (0, 4))]
  expect found([(0, 0), (0, 0)], 0) == []
}

test "a loop of two numbered points has no spikes, but a third point counts even if it repeats" {
  expect found([(0, 0), (900, 0), (0, 0)], 100) == []
  expect found([(0, 0), (900, 0), (0, 0), (0, 0)], 100) == [(2, (0, 0))]
}

test "a route's spikes are the model's" (trip: TripOf<6>, halves: Reach) {
  route = trip.route()
  expect find(route, halves * halves / 4)
    == model.spikes(route.points, halves).map(((number, to)) => {
      Spike { name: "trip", index: number - 1, from: route.points[number - 1], to }
    })
}

test "every spike is found before any is moved, and none is looked for afterward" {
  var routes = [Route("zig", model.points([(0, 0), (100, 0), (0, 2), (100, 4), (0, 6)]))]
  expect correct(edit routes, 25).map(spike => spike.index + 1) == [2, 3, 4]
  expect routes[0].points == model.points([(0, 0), (0, 1), (100, 2), (0, 4), (0, 6)])
}

test "corrected routes are the model's, and each point that moved is listed once" (
  trips: [TripOf<6>; 3],
  halves: Reach,
) {
  recorded = trips.map(trip => trip.route())
  var routes = copy recorded, changes = List<Spike>()
  listed = correct(edit routes, halves * halves / 4)
  for at, route in recorded {
    expect routes[at] == Route("trip", model.corrected(route.points, halves))
    for index, from in route.points {
      (to, is_start_again) = (routes[at].points[index], index == route.points.size - 1)
      if to != from and not is_start_again { changes.push(Spike { name: "trip", index, from, to }) }
    }
  }

  expect listed == changes
}

test "a route is corrected alike, however it's driven" (trip: TripOf<6>, halves: Reach) {
  var routes = model.drives(trip.route(), Rules {}).map(drive => Route("van", drive))
  _ = correct(edit routes, halves * halves / 4)
  expect routes.map(route => copy route.points[..]) == model.drives(routes[0], Rules {})
}
