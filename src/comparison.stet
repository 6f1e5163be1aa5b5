// Pairs up the points of two routes whose distance is known.
import ./geometry { Square, max_square, squared_gap }
import ./lineup
import ./matching { Alignment, Match, Rules }
import ./pairing { Limits, Pair }
import ./route { Route, Way }

part proofs/comparison

// A pairing of two routes. Its pairs count steps of the two walks that `alignment` gives.
pub data Paired { alignment: Alignment, pairs: List<Pair> }

fn Paired.gap(self, pair: Pair, first: Route, second: Route) -> Square {
  proved require @alignment.is_in_range(first, second)
  require pair.first < first.points.size and pair.second < second.points.size
  claim result == squared_gap(
    first.walked(@alignment.first)[pair.first],
    second.walked(@alignment.second)[pair.second],
  )

  squared_gap(
    first.point_at(@alignment.first, pair.first),
    second.point_at(@alignment.second, pair.second),
  )
}

pub spec fn Paired.fits(self, first: Route, second: Route, leash: Int) -> Bool {
  @alignment.is_in_range(first, second)
    and pairing.is_pairing(@pairs, first.points.size, second.points.size)
    and pairing.fits(
      @pairs,
      first.walked(@alignment.first),
      second.walked(@alignment.second),
      leash,
    )
}

fn Paired.wide_count(self, first: Route, second: Route, tolerance: Square) -> Int {
  proved require @fits(first, second, max_square)
  claim result == pairing.wide_count(
    @pairs,
    first.walked(@alignment.first),
    second.walked(@alignment.second),
    tolerance,
  )

  (a, b) = (first.walk(@alignment.first), second.walk(@alignment.second))
  @pairs.count(pair => squared_gap(a[pair.first], b[pair.second]) > tolerance)
}

// Two loops end on the pair that they began with. If that's part of a departure, and the walk could
// have begun outside it, then one departure is cut in two.
pub spec fn Paired.cuts_a_departure(self, first: Route, second: Route, tolerance: Square) -> Bool {
  require @fits(first, second, max_square)

  first.is_loop()
    and second.is_loop()
    and @gap(@pairs[0], first, second) > tolerance
    and any pair in @pairs { @gap(pair, first, second) <= tolerance }
}

// The same pairing of two loops, begun just before any departure that it began in.
fn Paired.uncut(take self, first: Route, second: Route, rules: Rules, tolerance: Square) -> Paired {
  proved require @fits(first, second, max_square) and @alignment.suits(first, second, rules)
  claim result.fits(first, second, max_square) and result.alignment.suits(first, second, rules)
  claim if rules.may_move_start { not result.cuts_a_departure(first, second, tolerance) }

  if not (rules.may_move_start and first.is_loop() and second.is_loop()) { return self }
  at = @pairs.find_last_where(pair => @gap(pair, first, second) <= tolerance) else return self
  (ways, start) = (@alignment, @pairs[at])
  Paired {
    alignment: Alignment {
      first: first.further(ways.first, start.first),
      second: second.further(ways.second, start.second),
    },
    pairs: pairing.turned(@pairs, first.points.size, second.points.size, at),
  }
}

pub data Comparison {
  square: Square,
  on_leash: Paired,  // fits the shortest leash

  // Stays within the tolerance the most, on any leash. The shortest one would blur a detour, by
  // dragging the other walker to wherever it's nearest the detour's far end. It's none if the
  // routes never part.
  off_leash: Paired?,
}

// `within` is the square of the chosen distance, if there is one.
pub fn compare(
  first: Route,
  second: Route,
  rules: Rules,
  found: Match,
  within: Square?,
) -> Comparison {
  spec chosen = within else found.square

  proved require found.is_reached(first, second, rules)
  claim result.square == found.square and result.on_leash.fits(first, second, found.square)
  claim result.on_leash.alignment.suits(first, second, rules)
  claim (result.off_leash is none) == (found.square <= chosen)
  claim if result.off_leash is some(paired) {
    paired.fits(first, second, max_square) and paired.alignment.suits(first, second, rules)
  }

  claim if rules.may_move_start and result.off_leash is some(paired) {
    not paired.cuts_a_departure(first, second, chosen)
  }

  // Loops that set off together are said to start elsewhere only if that shortens the leash.
  claim if within is some(limit)
      and first.is_loop()
      and second.is_loop()
      and squared_gap(first.points[0], second.points[0]) <= limit {
    ways = result.on_leash.alignment
    unmoved = Alignment { first: Way {}, second: Way { is_reversed: ways.second.is_reversed } }
    ways == unmoved or unmoved.distance(first, second) > found.square
  }

  (square, tolerance) = (found.square, within else found.square)
  tight = Limits { leash: square, tolerance }
  proof keeps_a_long_enough_leash(found.alignment, first, second, tight)
  as_found = paired_in(found.alignment, first, second, tight)
  prove as_found is not none  // So this can't stop the program.

  // One long detour can make many alignments tie for the distance, even those that go the wrong way
  // round, so the one that was found may not be the one that was driven.
  var on_leash = tidied(as_found else never, first, second, rules, tight)
  var off_leash: Paired? = none
  if square > tolerance {
    loose = Limits { leash: max_square, tolerance }
    parted = tidied(on_leash, first, second, rules, loose).uncut(first, second, rules, tolerance)

    // If both directions fit the leash, the detours tell which was driven.
    is_reversed = parted.alignment.second.is_reversed
    if on_leash.alignment.second.is_reversed != is_reversed {
      on_leash = tidiest(first, second, rules, [is_reversed], tight) else on_leash
    }

    off_leash = parted
  }

  if set_off_together(first, second, within) {
    unmoved = Alignment.unmoved(on_leash.alignment.second.is_reversed)
    proof keeps_a_long_enough_leash(unmoved, first, second, tight)
    on_leash = paired_in(unmoved, first, second, tight) else on_leash
  }

  Comparison { square, on_leash, off_leash }
}

// Whether they're two loops whose first points are within the chosen distance of each other.
fn set_off_together(first: Route, second: Route, within: Square?) -> Bool {
  limit = within else return false
  first.is_loop() and second.is_loop() and squared_gap(first.points[0], second.points[0]) <= limit
}

// The tidiest pairing that fits the leash, in either direction. One that's known to fit bounds the
// search, which is then much quicker, and is the proof that there's an answer.
fn tidied(known: Paired, first: Route, second: Route, rules: Rules, limits: Limits) -> Paired {
  proved require known.fits(first, second, limits.leash)
  proved require known.alignment.suits(first, second, rules)
  claim result.fits(first, second, limits.leash) and result.alignment.suits(first, second, rules)

  most_wide = known.wide_count(first, second, limits.tolerance)
  directions: List<Bool> = if rules.may_reverse { [false, true] } else { [false] }
  bounded = Limits { ..limits, most_wide }
  best = tidiest(first, second, rules, directions, bounded)
  prove known.keeps(first, second, bounded)  // So the search can't come back with nothing.
  best else never
}

// The tidiest pairing that's within the limits, from any start in these directions. `most_wide` is
// only for speed: if it rules out every pairing that fits the leash, the run stops.
fn tidiest(
  first: Route,
  second: Route,
  rules: Rules,
  directions: [Bool],
  limits: Limits,
) -> Paired? {
  proved require rules.may_reverse or not directions.has(true)
  claim if result is some(paired) {
    paired.fits(first, second, limits.leash) and paired.alignment.suits(first, second, rules)
  }

  // It finds nothing only if no pairing in these directions keeps the limits, from any starts.
  claim every other: Paired {
    if other.alignment.suits(first, second, rules)
        and directions.has(other.alignment.second.is_reversed)
        and other.keeps(first, second, limits) {
      result is not none
    }
  } by {
    if other.keeps(first, second, limits) { keeps_to_its_distance(other, first, second, limits) }
  }

  if lineup.best(first, second, rules, directions, limits) is some(chosen) {
    found =
      paired_in(chosen.alignment, first, second, Limits { ..limits, most_wide: chosen.most_wide })
    if found is not none { return found }
  }

  // That search isn't proved to find what's there, so the proved one has to agree that nothing is.
  for is_reversed in directions {
    if matching.can_fit(first, second, rules, is_reversed, limits.leash) {
      panic("the search for the tidiest pairing gave up, though a pairing fits the leash")
    }
  }

  none
}

fn paired_in(alignment: Alignment, first: Route, second: Route, limits: Limits) -> Paired? {
  proved require alignment.is_in_range(first, second)
  claim (result is not none) == can_keep(alignment, first, second, limits)
  claim if result is some(paired) {
    paired.alignment == alignment and paired.fits(first, second, limits.leash)
  }

  found = try pairing.tidiest(first.walk(alignment.first), second.walk(alignment.second), limits)
  Paired { alignment, pairs: found.pairs }
}
