// Finds the single points that a logger threw off the road, and puts them back for --spike.
import ./geometry { Point, Square, squared_gap }
import ./leg { Leg }
import ./route { Route }

part proofs/spikes

// `name` is its route's, and `index` is its place among that route's recorded points.
pub data Spike { name: Text, index: Size, from: Point, to: Point }

// The rule as the claims have it. It's kept apart from the code below, which it checks.
spec fn is_spike(points: [Point], at: Int, limit: Square) -> Bool {
  (before, after) = neighbors(points, at) else return false
  squared_gap(points[at], before) > limit
    and squared_gap(points[at], after) > limit
    and squared_gap(before, after) <= limit
}

spec fn neighbors(points: [Point], at: Int) -> (Point, Point)? {
  last = points.size - 1
  is_loop = last > 0 and points[0] == points[last]
  if not (0 <= at <= last) or (is_loop and last == 2) { return none }
  before = if at == 0 and is_loop { last - 1 } else { at - 1 }
  after = if at == last and is_loop { 1 } else { at + 1 }
  (try points.get(before), try points.get(after))
}

// Where a point is once its route is corrected. A half goes to the larger number.
spec fn place_of(points: [Point], at: Int, limit: Square) -> Point {
  require 0 <= at < points.size

  if is_spike(points, at, limit) and neighbors(points, at) is some((before, after)) {
    Point { x: (before.x + after.x + 1).floor_div(2), y: (before.y + after.y + 1).floor_div(2) }
  } else {
    points[at]
  }
}

spec fn without_spikes(points: [Point], limit: Square) -> [Point] {
  range_list(0, points.size).map(at => place_of(points, at, limit))
}

// Moves the spikes of routes that haven't been filled, and lists them in order.
pub fn correct(edit routes: [Route], limit: Square) -> List<Spike> {
  claim every at, route in old routes {
    routes[at].name == route.name and routes[at].points == without_spikes(route.points, limit)
  }

  claim result == (old routes).flat_map(route => find(route, limit))

  // With just two points to name, a route has no road that either could have strayed from.
  claim every at, route in old routes {
    if route.stop_count() <= 2 {
      routes[at].points == route.points and find(route, limit) == []
    }
  }

  var moved = List<Spike>()
  for edit route in routes {
    found = find(route, limit)
    if not found.is_empty() { route = corrected(route, limit) }
    moved.append(found)
  }

  moved
}

// Each point is judged by its neighbors as they were recorded, even if those are moved too.
fn corrected(route: Route, limit: Square) -> Route {
  claim result.name == route.name and result.points == without_spikes(route.points, limit)

  points =
    List.filled_by(route.points.size, at => destination(route, at, limit) else route.points[at])
  Route(route.name, points)
}

// In the route's order. A loop's last point is its first again, so it isn't listed by itself.
fn find(route: Route, limit: Square) -> List<Spike> {
  spec points = route.points
  claim every at in 0..route.stop_count() {
    result.count(spike => spike.index == at) == if is_spike(points, at, limit) { 1 } else { 0 }
  }

  claim every at in 1..result.size { result[at - 1].index < result[at].index }
  claim every spike in result {
    spike.name == route.name
      and spike.index < route.stop_count()
      and spike.from == points[spike.index]
      and spike.to == place_of(points, spike.index, limit)
  }

  var found = List<Spike>()
  for index in 0..if route.is_loop() { route.points.size - 1 } else { route.points.size } {
    invariant every at in 0..route.stop_count() {
      found.count(spike => spike.index == at)
        == if at < index and is_spike(points, at, limit) { 1 } else { 0 }
    }

    to = destination(route, index, limit) else continue
    found.push(Spike { name: route.name, index, from: route.points[index], to })
  }

  found
}

// Where a point is moved to, or none if it isn't a spike.
fn destination(route: Route, index: Size, limit: Square) -> Point? {
  require index < route.points.size
  claim (result is not none) == is_spike(route.points, index, limit)
  claim if result is some(to) { to == place_of(route.points, index, limit) }

  (point, road) = (route.points[index], try shortcut(route, index))
  is_stray = squared_gap(point, road.from) > limit and squared_gap(point, road.to) > limit
  if is_stray and squared_gap(road.from, road.to) <= limit { road.cut(1, 2) } else { none }
}

// The leg from the point before this one to the point after it. A loop has no ends, or else what's
// moved would depend on where it starts.
fn shortcut(route: Route, index: Size) -> Leg? {
  require index < route.points.size

  // On a loop of two points, each has only the other beside it, so there's no leg to judge it by.
  if is_loop_of_two(route) { return none }

  (points, last) = (route.points, route.points.size - 1)
  if 0 < index < last {
    return Leg { from: points[index - 1], to: points[index + 1] }
  }

  if route.is_loop() { Leg { from: points[last - 1], to: points[1] } } else { none }
}

// Its third point is its first again.
fn is_loop_of_two(route: Route) -> Bool { route.is_loop() and route.points.size == 3 }

// A correction never throws a point off the road, and is never for nothing. It never makes a loop
// or breaks one, and a trip keeps its ends.
pub proof fn does_no_harm(route: Route, limit: Square) {
  spec before = route.points
  spec after = without_spikes(before, limit)
  spec last = before.size - 1

  claim (after[0] == after[last]) == (before[0] == before[last])
  claim if before[0] != before[last] { after[0] == before[0] and after[last] == before[last] }
  claim every at in 0..before.size { (after[at] != before[at]) == is_spike(before, at, limit) } by {
    lands_near(before, at, limit)
  }

  claim every at in 0..before.size {
    if after[at] != before[at] and neighbors(before, at) is some((earlier, later)) {
      squared_gap(after[at], earlier) <= limit and squared_gap(after[at], later) <= limit
    }
  } by {
    lands_near(before, at, limit)
  }
}

// A trip is corrected in the same way when it's driven backward.
pub proof fn when_driven_backward(route: Route, back: Route, limit: Square) {
  require back.points == route.points.reversed()
  claim without_spikes(back.points, limit) == without_spikes(route.points, limit).reversed()
}

// A loop is corrected in the same way when it starts at another of its points, even at a spike.
pub proof fn when_started_elsewhere(route: Route, moved: Route, limit: Square, start: Size) {
  spec last = route.points.size - 1
  spec after = without_spikes(route.points, limit)

  require route.points[0] == route.points[last] and start < last
  require moved.points == route.points[start..last] + route.points[..start + 1]

  claim without_spikes(moved.points, limit) == after[start..last] + after[..start + 1]
}
