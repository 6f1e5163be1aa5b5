// The distance between two routes, when either may have been driven backward or, if it's a loop,
// from another start.
import ./bounds
import ./frechet
import ./geometry { Point, Square, max_square }
import ./leash_search
import ./route { Route, Way }
import ./starts { Walks }

part proofs/matching

pub data Rules { may_reverse: Bool = true, may_move_start: Bool = true }

pub fn Rules.start_count(self, route: Route) -> Size {
  if @may_move_start { route.start_count() } else { 1 }
}

// A direction is given by whether it's reversed.
pub fn Rules.directions(self) -> List<Bool> {
  if @may_reverse { [false, true] } else { [false] }
}

// What the rules mean. This calls none of the code, so that a slip there can't change it too.
pub spec fn Rules.allows(self, route: Route, way: Way) -> Bool {
  last = route.points.size - 1
  is_loop = route.points[0] == route.points[last]
  (not way.is_reversed or @may_reverse)
    and (way.start == 0 or (@may_move_start and is_loop and way.start < last))
}

// How each of two routes is walked.
pub data Alignment { first: Way, second: Way }

// Neither start is moved.
pub fn Alignment.unmoved(is_reversed: Bool) -> Alignment {
  Alignment { first: Way {}, second: Way { is_reversed } }
}

// Only the second route is ever reversed, and only one start is moved: the second's, if it can be.
// Two loops need no more, since a pairing of them passes the first one's start somewhere.
pub fn Rules.alignment(self, second: Route, is_reversed: Bool, start: Size) -> Alignment {
  if @start_count(second) > 1 {
    Alignment { first: Way {}, second: Way { is_reversed, start } }
  } else {
    Alignment { first: Way { start }, second: Way { is_reversed } }
  }
}

// How many starts `alignment` can be given.
pub fn Rules.starts_to_try(self, first: Route, second: Route) -> Size {
  @start_count(if @start_count(second) > 1 { second } else { first })
}

// The walks from every start, in one direction. The route whose start stays put is the guide.
pub inline fn Rules.walks(self, first: Route, second: Route, is_reversed: Bool) -> Walks {
  count = @starts_to_try(first, second)
  if @start_count(second) > 1 {
    track = second.track(is_reversed, count)
    Walks { guide: first.walk(Way {}), track, size: second.points.size }
  } else {
    track = first.track(false, count)
    Walks { guide: second.walk(Way { is_reversed }), track, size: first.points.size }
  }
}

pub spec fn Alignment.is_in_range(self, first: Route, second: Route) -> Bool {
  @first.start < first.start_count() and @second.start < second.start_count()
}

// The rules allow both walks. The first goes forward, so the second's tells if they're opposed.
pub spec fn Alignment.suits(self, first: Route, second: Route, rules: Rules) -> Bool {
  claim if result { @is_in_range(first, second) }

  rules.allows(first, @first) and rules.allows(second, @second) and not @first.is_reversed
}

pub spec fn Alignment.distance(self, first: Route, second: Route) -> Int {
  require @is_in_range(first, second)

  frechet.distance(first.walked(@first), second.walked(@second))
}

pub fn Alignment.fits(self, first: Route, second: Route, limit: Square) -> Bool {
  proved require @is_in_range(first, second)
  claim result == (@distance(first, second) <= limit)

  leash_search.fits(first.walk(@first), second.walk(@second), limit)
}

spec fn from_start(
  first: Route,
  second: Route,
  rules: Rules,
  is_reversed: Bool,
  start: Size,
) -> Int {
  opaque

  require start < rules.starts_to_try(first, second)
  claim 0 <= result <= max_square

  rules.alignment(second, is_reversed, start).distance(first, second)
}

// The least distance in one direction, over the first `count` starts.
spec fn least(first: Route, second: Route, rules: Rules, is_reversed: Bool, count: Size) -> Int {
  require 0 < count <= rules.starts_to_try(first, second)
  claim 0 <= result <= max_square
  claim every start in 0..count {
    result <= from_start(first, second, rules, is_reversed, start)
  }

  claim any start in 0..count {
    result == from_start(first, second, rules, is_reversed, start)
  }

  last = from_start(first, second, rules, is_reversed, count - 1)
  if count == 1 {
    last
  } else {
    min(last, least(first, second, rules, is_reversed, count - 1))
  }
}

// The square of the distance between two routes, in the best alignment that the rules allow.
pub spec fn distance(first: Route, second: Route, rules: Rules) -> Int {
  claim 0 <= result <= max_square

  count = rules.starts_to_try(first, second)
  forward = least(first, second, rules, false, count)
  if rules.may_reverse { min(forward, least(first, second, rules, true, count)) } else { forward }
}

// An alignment that has that distance, for proofs to name.
pub spec fn best_alignment(first: Route, second: Route, rules: Rules) -> Alignment {
  opaque

  claim result.suits(first, second, rules)
  claim result.distance(first, second) == distance(first, second, rules)
  claim max(result.first.start, result.second.start) < rules.starts_to_try(first, second)

  count = rules.starts_to_try(first, second)
  is_reversed = least(first, second, rules, false, count) > distance(first, second, rules)
  rules.alignment(second, is_reversed, best_start(first, second, rules, is_reversed, count))
}

spec fn best_start(
  first: Route,
  second: Route,
  rules: Rules,
  is_reversed: Bool,
  count: Size,
) -> Size {
  require 0 < count <= rules.starts_to_try(first, second)
  claim result < count
  claim from_start(first, second, rules, is_reversed, result)
    == least(first, second, rules, is_reversed, count)

  last = from_start(first, second, rules, is_reversed, count - 1)
  if last == least(first, second, rules, is_reversed, count) { return count - 1 }
  best_start(first, second, rules, is_reversed, count - 1)
}

pub data Match { square: Square, alignment: Alignment }

pub spec fn Match.is_reached(self, first: Route, second: Route, rules: Rules) -> Bool {
  @alignment.suits(first, second, rules) and @alignment.distance(first, second) == @square
}

pub spec fn Match.fits(self, first: Route, second: Route) -> Bool {
  @alignment.is_in_range(first, second) and @alignment.distance(first, second) <= @square
}

// Returns the distance and an alignment that has it, or none if the distance is over `limit`.
pub fn within(first: Route, second: Route, rules: Rules, limit: Square) -> Match? {
  claim (result is none) == (distance(first, second, rules) > limit)
  claim if result is some(found) {
    found.square == distance(first, second, rules) and found.is_reached(first, second, rules)
  }

  if bounds.lower_bound(first, second, rules) > limit { return none }
  forward = in_direction(first, second, rules, false, limit)
  to_beat = forward?.square else limit + 1
  if not rules.may_reverse or to_beat == 0 { return forward }
  in_direction(first, second, rules, true, to_beat - 1) else forward
}

// Like `within`, in one direction.
pub fn in_direction(
  first: Route,
  second: Route,
  rules: Rules,
  is_reversed: Bool,
  limit: Square,
) -> Match? {
  proved require rules.may_reverse or not is_reversed
  spec square = least(first, second, rules, is_reversed, rules.starts_to_try(first, second))
  claim (result is none) == (square > limit)
  claim if result is some(found) {
    found.square == square
      and found.is_reached(first, second, rules)
      and found.alignment.second.is_reversed == is_reversed
  }

  walks = rules.walks(first, second, is_reversed)
  prove every start in 0..rules.starts_to_try(first, second) {
    walks.distance_from(start) == from_start(first, second, rules, is_reversed, start)
  } by {
    frechet.is_symmetric(
      walks.guide,
      walks.track[start..start + walks.size],
      walks.guide.size,
      walks.size,
    )
  }

  found = try starts.best(walks, limit)
  Match { square: found.square, alignment: rules.alignment(second, is_reversed, found.index) }
}

// Like `within`, however far apart the routes are.
pub fn measure(first: Route, second: Route, rules: Rules) -> Match {
  claim result.square == distance(first, second, rules) and result.is_reached(first, second, rules)

  // No other way to walk them is closer, though most are never tried.
  claim every walks: Alignment {
    if rules.allows(first, walks.first) and rules.allows(second, walks.second) {
      result.square <= walks.distance(first, second)
    }
  } by {
    no_walks_are_closer(first, second, rules, walks.first, walks.second)
  }

  // A search is much quicker under a tight limit, so the leash is doubled until one succeeds.
  var limit: Square = 0
  loop {
    if within(first, second, rules, limit) is some(found) { return found }
    if limit == max_square {
      panic("no two routes are farther apart than the plane is wide")
    }

    limit = min(4 * limit + 3, max_square)
  }
}
