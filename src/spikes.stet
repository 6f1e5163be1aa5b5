// Finds the single points that a logger threw off the road, and puts them back for --spike.
import ./geometry { Point, Square, squared_gap }
import ./leg { Leg }
import ./route { Route }

// `name` is its route's, and `index` is its place among that route's recorded points.
pub data Spike { name: Text, index: Size, from: Point, to: Point }

// Moves the spikes of routes that haven't been filled, and lists them in order.
pub fn correct(edit routes: [Route], limit: Square) -> List<Spike> {
  var moved = List<Spike>()
  for edit route in routes {
    found = find(route, limit)
    if not found.is_empty() { route = corrected(route, limit) }
    moved.append(found)
  }

  moved
}

// Each point is judged by its neighbors as they were recorded, even if those are moved too.
fn corrected(route: Route, limit: Square) -> Route {
  points =
    List.filled_by(route.points.size, at => destination(route, at, limit) else route.points[at])
  Route(route.name, points)
}

// In the route's order. A loop's last point is its first again, so it isn't listed by itself.
fn find(route: Route, limit: Square) -> List<Spike> {
  var found = List<Spike>()
  for index in 0..if route.is_loop() { route.points.size - 1 } else { route.points.size } {
    to = destination(route, index, limit) else continue
    found.push(Spike { name: route.name, index, from: route.points[index], to })
  }

  found
}

// Where a point is moved to, or none if it isn't a spike.
fn destination(route: Route, index: Size, limit: Square) -> Point? {
  require index < route.points.size

  (point, road) = (route.points[index], try shortcut(route, index))
  is_stray = squared_gap(point, road.from) > limit and squared_gap(point, road.to) > limit
  if is_stray and squared_gap(road.from, road.to) <= limit { road.cut(1, 2) } else { none }
}

// The leg from the point before this one to the point after it. A loop has no ends, or else what's
// moved would depend on where it starts.
fn shortcut(route: Route, index: Size) -> Leg? {
  require index < route.points.size

  (points, last) = (route.points, route.points.size - 1)
  if 0 < index < last {
    return Leg { from: points[index - 1], to: points[index + 1] }
  }

  if route.is_loop() { Leg { from: points[last - 1], to: points[1] } } else { none }
}
