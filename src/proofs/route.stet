// Facts about a route's walks.
part of route

// The walk that retraces this one.
pub spec fn Route.opposite(self, way: Way) -> Way {
  opaque

  require way.start < @start_count()
  claim result.is_reversed != way.is_reversed
  claim result.start == if way.start == 0 { 0 } else { @start_count() - way.start }
  claim @walked(result) == @walked(way).reversed()

  start = if way.start == 0 { 0 } else { @start_count() - way.start }
  Way { is_reversed: not way.is_reversed, start }
}

// The step at which a walk visits a point. So each number comes up, even if points coincide.
pub spec fn Route.step_at(self, way: Way, index: Size) -> Size {
  require way.start < @start_count() and index < @stop_count()
  claim result < @points.size and @index_at(way, result) == index

  last = @points.size - 1
  position = if way.is_reversed { last - index } else { index }
  if position < way.start { position + last - way.start } else { position - way.start }
}

pub proof fn goes_to_the_next(route: Route, way: Way, from: Size, to: Size) {
  require way.start < route.start_count() and from <= to <= from + 1 and to < route.points.size
  claim route.is_step(route.index_at(way, from), route.index_at(way, to), way.is_reversed)
}
