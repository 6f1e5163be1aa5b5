// A recorded route, and the ways in which it can be walked.
import ./frechet { is_closed, turned }
import ./geometry { Point, Square, squared_gap }
import ./leg { Leg }
import ./length { Step }
import ./outline { Outline }

part proofs/route

pub type Points = List<Point> where it.size > 0

pub type Route {
  pub readonly name: Text,
  pub readonly points: Points,
  pub readonly outline: Outline,

  // Where each recorded point is in `points`. It's empty until the route is filled.
  recorded: List<Size> = [],
}
  claim @outline.is_around(@points)

pub fn Route.new(name: Str, take points: Points) -> Route {
  Route { name, outline: Outline.around(points), points }
}

// A loop's last point is its first point again.
pub fn Route.is_loop(self) -> Bool { @points.size > 1 and @points[0] == @points[@points.size - 1] }

// If the route ends near its first point but not at it, writes that point again at its end.
pub fn Route.close(edit self, limit: Square) {
  spec before = old @points
  spec first = before[0]
  spec last = before[before.size - 1]
  claim @name == old @name
  claim @points
    == if first != last and squared_gap(first, last) <= limit { before + [first] } else { before }

  // No recorded point is lost or renumbered, and a route that changes becomes a loop.
  claim before.is_prefix_of(@points) and (@points == before or @is_loop())

  (start, end) = (@points[0], @points[@points.size - 1])
  if start != end and squared_gap(start, end) <= limit { @points.push(start) }
}

// Every recorded point, with the cuts of each leg between its ends.
pub spec fn with_cuts(points: [Point], step: Step) -> [Point] {
  decreases points.size
  claim result.size >= points.size
  claim result.first() == points.first() and result.last() == points.last()

  if points.size <= 1 { return points }
  leg = Leg { from: points[points.size - 2], to: points[points.size - 1] }
  with_cuts(points[..points.size - 1], step) + leg.cuts(step) + [leg.to]
}

// The route with a point added at each cut of its legs.
pub fn Route.filled(self, step: Step) -> Route {
  claim result.name == @name and result.points == with_cuts(@points, step)
  claim every index in 0..result.points.size { result.origin(index).leads_to(index, @points, step) }

  var points: List<Point> = [@points[0]], recorded: List<Size> = [0]
  for at in 1..@points.size {
    invariant points == with_cuts(@points[..at], step)
    invariant recorded.size == at and every k in 0..at { recorded[k] == place_of(k, @points, step) }

    leg = Leg { from: @points[at - 1], to: @points[at] }
    parts = leg.parts(step)
    for part in 1..parts { points.push(leg.cut(part, parts)) }
    recorded.push(points.size)
    points.push(leg.to)
  }

  Route { name: @name, outline: Outline.around(points), points, recorded }
}

// Where a point is among the recorded ones, which are given by their indexes before filling.
pub type Origin = recorded(Size) | added(after: Size, part: Size, parts: Size)

// Where a recorded point is once its route is filled.
spec fn place_of(at: Int, points: [Point], step: Step) -> Int {
  require 0 <= at < points.size

  with_cuts(points[..at + 1], step).size - 1
}

// Whether someone who counts along the filled route from this origin comes to `index`.
spec fn Origin.leads_to(self, index: Int, points: [Point], step: Step) -> Bool {
  match self {
    :recorded(at) => at < points.size and index == place_of(at, points, step)
    :added(after, part, parts) => after < points.size - 1
      and parts == Leg { from: points[after], to: points[after + 1] }.parts(step)
      and 0 < part < parts
      and index == place_of(after, points, step) + part
  }
}

pub fn Route.origin(self, index: Size) -> Origin {
  require index < @points.size

  if @recorded.is_empty() { return :recorded(index) }
  at = @recorded.partition_point(place => place <= index) - 1
  part = index - @recorded[at]
  if part == 0 { :recorded(at) } else { :added(at, part, @recorded[at + 1] - @recorded[at]) }
}

// A loop can be walked from any of its points, and any other route only from its end.
pub fn Route.start_count(self) -> Size {
  if @is_loop() { @points.size - 1 } else { 1 }
}

// `start` counts the points that are skipped, in the direction of the walk.
pub data Way { is_reversed: Bool = false, start: Size = 0 }

// The points in the order that they're visited. A loop goes once round, back to where it began.
pub spec fn Route.walked(self, way: Way) -> [Point] {
  require way.start < @start_count()
  claim result.size == @points.size

  points = if way.is_reversed { @points.reversed() } else { @points }
  points[way.start..] + points[1..way.start + 1]
}

// How many points a report can name. A loop's last point goes by the number of its first.
pub spec fn Route.stop_count(self) -> Int {
  last = @points.size - 1
  if last > 0 and @points[0] == @points[last] { last } else { last + 1 }
}

// Whether a walker waits at the point `from`, or goes on to the next. Only a loop wraps round.
pub spec fn Route.is_step(self, from: Int, to: Int, is_reversed: Bool) -> Bool {
  (earlier, later) = if is_reversed { (to, from) } else { (from, to) }
  0 <= later - earlier <= 1 or (later == 0 and earlier == @stop_count() - 1 == @points.size - 2)
}

// Which of the route's points is visited at a step of the walk.
pub fn Route.index_at(self, way: Way, step: Size) -> Size {
  require way.start < @start_count() and step < @points.size
  claim result < @stop_count() and @points[result] == @walked(way)[step]

  last = @points.size - 1
  ahead = way.start + step
  position = if ahead > last { ahead - last } else { ahead }
  index = if way.is_reversed { last - position } else { position }
  if index == last and @is_loop() { 0 } else { index }
}

pub fn Route.point_at(self, way: Way, step: Size) -> Point { @points[@index_at(way, step)] }

pub fn Route.walk(self, way: Way) -> List<Point> {
  require way.start < @start_count()
  claim result == @walked(way)

  List.filled_by(@points.size, step => @point_at(way, step))
}

// The walk of a loop that starts some steps along this one.
pub fn Route.further(self, way: Way, steps: Int) -> Way {
  require @is_loop() and way.start < @start_count() and 0 <= steps <= @start_count()
  claim result.is_reversed == way.is_reversed
  claim result.start == way.start + steps or result.start == way.start + steps - @start_count()
  claim result.start < @start_count()
  claim @walked(result) == turned(@walked(way), steps)

  ahead = way.start + steps
  Way { ..way, start: if ahead < @start_count() { ahead } else { ahead - @start_count() } }
}

// A list that has the walks from the first `starts` starts, each one point further along.
pub fn Route.track(self, is_reversed: Bool, starts: Size) -> List<Point> {
  require 0 < starts <= @start_count()
  claim result.size == @points.size + starts - 1
  claim every start in 0..starts {
    result[start..start + @points.size] == @walked(Way { is_reversed, start })
  }

  points = @walk(Way { is_reversed })
  points + points[1..starts]
}

// However a route is walked, every one of its points is visited.
pub proof fn visits_every_point(route: Route, way: Way, index: Size) {
  require way.start < route.start_count() and index < route.points.size
  claim route.walked(way).has(route.points[index])
}
