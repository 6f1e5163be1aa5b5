// Names a stretch of a route's points, in the order that the file has them.
import ./route { Route, Way }

// These are indexes, and both ends are included.
pub type Span = one(Size) | between(from: Size, to: Size) | all

// How a reader takes it. A span such as "points 7 to 2" runs on through point 1.
pub spec fn Span.has(self, index: Int) -> Bool {
  match self {
    :one(at) => index == at
    :between(from, to) => if from <= to {
      from <= index <= to
    } else {
      index >= from or index <= to
    }
    :all => true
  }
}

// The points that a walk visits from one step to another.
pub fn of(route: Route, way: Way, from: Size, to: Size) -> Span {
  require way.start < route.start_count() and from <= to < route.points.size
  claim every step in from..=to { result.has(route.index_at(way, step)) }
  claim every index in 0..route.stop_count() {
    if result.has(index) {
      any step in from..=to { route.index_at(way, step) == index }
    }
  } by {
    prove from <= route.step_at(way, index) <= to
      or route.index_at(way, to) == index
      or route.index_at(way, from) == index
  }

  // It names no point that isn't there, and only a loop's span wraps round.
  claim if result is :one(at) { at < route.stop_count() }
  claim if result is :between(low, high) {
    max(low, high) < route.stop_count() and (low < high or (low > high and route.is_loop()))
  }

  if from == to { return :one(route.index_at(way, from)) }
  if to - from == route.points.size - 1 { return :all }
  (earlier, later) = if way.is_reversed { (to, from) } else { (from, to) }
  :between(route.index_at(way, earlier), route.index_at(way, later))
}
