import ./geometry { Point }
import ./matching { Rules }
import ./model { Near, Stride, Trip }

type Units = Int where 1 <= it <= 30

// How far along a line it is to the next place where either of two loggers may fire.
data Fix { units: Units, is_logged: [Bool; 2] }

// A straight road. Both loggers fire at its end, so that they follow the same lines.
data Line { heading: (Near, Near), fixes: Fixes }

type Fixes = List<Fix> where 1 <= it.size <= 4
type Lines = List<Line> where it.size <= 4
type Far = Int where -999_999_999_999_990_000 <= it <= 999_999_999_999_990_000

fn logged(start: (Far, Far), lines: Lines, logger: Int) -> Route {
  var x: Int = start.0, y: Int = start.1
  var points: List<Point> = [Point { x, y }]
  for line in lines {
    for at, fix in line.fixes {
      (x, y) = (x + fix.units * line.heading.0, y + fix.units * line.heading.1)
      if fix.is_logged[logger] or at == line.fixes.size - 1 { points.push(Point { x, y }) }
    }
  }

  Route("logger {logger}", points)
}

test "routes along the same lines are at most half the step plus 1.5 apart" (
  start: (Far, Far),
  lines: Lines,
  stride: Stride,
) {
  thousandths = stride * each(1, 10)
  var routes = [logged(start, lines, 0), logged(start, lines, 1)]
  fill(edit routes, model.step(thousandths))
  in_order = Rules { may_reverse: false, may_move_start: false }
  square = matching.measure(routes[0], routes[1], in_order).square
  expect 4_000_000 * square <= (thousandths + 3000).pow(2)
}

test "a route gains the same points, however it's driven" (trip: Trip, stride: Stride) {
  var routes = model.drives(trip.route(), Rules {}).map(drive => Route("drive", drive))
  fill(edit routes, model.step(stride))
  drives = model.drives(routes[0], Rules {})
  expect routes.all(route => drives.has(route.points))
}

test "a route may gain exactly 20,000 points, and each has its own allowance" {
  edge = Route("edge", model.points([(0, 0), (10_001, 0), (10_001, 10_001)]))
  var routes = [edge, edge]
  fill(edit routes, model.step(1000))
  expect routes.map(route => route.points.size) == [20_003, 20_003]
}
