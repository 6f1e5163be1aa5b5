// Turning a walk round, or moving its start, gives another walk of the same route.
part of route

// The walk that retraces this one.
pub spec fn Route.opposite(self, way: Way) -> Way {
  opaque

  require way.start < @start_count()
  claim result.is_reversed != way.is_reversed
  claim result.start == if way.start == 0 { 0 } else { @start_count() - way.start }
  claim @walked(result) == @walked(way).reversed()

  start = if way.start == 0 { 0 } else { @start_count() - way.start }
  Way { is_reversed: not way.is_reversed, start }
}

// The walk of a loop that starts some steps along this one.
pub spec fn Route.further(self, way: Way, steps: Int) -> Way {
  opaque

  require @is_loop() and way.start < @start_count() and 0 <= steps <= @start_count()
  claim result.is_reversed == way.is_reversed
  claim result.start == way.start + steps or result.start == way.start + steps - @start_count()
  claim result.start < @start_count()
  claim @walked(result) == turned(@walked(way), steps)

  ahead = way.start + steps
  Way { ..way, start: if ahead < @start_count() { ahead } else { ahead - @start_count() } }
}
