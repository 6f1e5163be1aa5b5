// Pairs up the points of two routes, once their direction and start are settled.
import ./geometry { Square, max_square, squared_gap }
import ./matching { Alignment, Match, Rules }
import ./pairing { Limits, Pair }
import ./route { Route }

part proofs/paired

// A pairing of two routes. Its pairs count steps of the two walks that `alignment` gives.
pub data Paired { alignment: Alignment, pairs: List<Pair> }

// The tidiest pairing in this alignment, if any keeps the limits.
pub fn Paired.under_limits(
  alignment: Alignment,
  first: Route,
  second: Route,
  limits: Limits,
) -> Paired? {
  proved require alignment.is_in_range(first, second)
  claim (result is not none) == can_keep(alignment, first, second, limits)
  claim if result is some(paired) {
    paired.alignment == alignment and paired.fits(first, second, limits.leash)
  }

  found = try pairing.tidiest(first.walk(alignment.first), second.walk(alignment.second), limits)
  Paired { alignment, pairs: found.pairs }
}

// The tidiest pairing in a match's alignment that fits its leash. There always is one.
pub fn Paired.of_match(known: Match, first: Route, second: Route, tolerance: Square) -> Paired {
  proved require known.fits(first, second)
  claim result.alignment == known.alignment and result.fits(first, second, known.square)

  tight = Limits { leash: known.square, tolerance }
  proof keeps_a_long_enough_leash(known.alignment, first, second, tight)
  paired = Paired.under_limits(known.alignment, first, second, tight)
  prove paired is not none  // So this can't stop the program.
  paired else never
}

fn Paired.gap(self, pair: Pair, first: Route, second: Route) -> Square {
  proved require @alignment.is_in_range(first, second)
  require pair.first < first.points.size and pair.second < second.points.size
  claim result == squared_gap(
    first.walked(@alignment.first)[pair.first],
    second.walked(@alignment.second)[pair.second],
  )

  squared_gap(
    first.point_at(@alignment.first, pair.first),
    second.point_at(@alignment.second, pair.second),
  )
}

pub spec fn Paired.fits(self, first: Route, second: Route, leash: Int) -> Bool {
  @alignment.is_in_range(first, second)
    and pairing.is_pairing(@pairs, first.points.size, second.points.size)
    and pairing.fits(
      @pairs,
      first.walked(@alignment.first),
      second.walked(@alignment.second),
      leash,
    )
}

pub fn Paired.wide_count(self, first: Route, second: Route, tolerance: Square) -> Int {
  proved require @fits(first, second, max_square)
  claim result == pairing.wide_count(
    @pairs,
    first.walked(@alignment.first),
    second.walked(@alignment.second),
    tolerance,
  )

  (a, b) = (first.walk(@alignment.first), second.walk(@alignment.second))
  @pairs.count(pair => squared_gap(a[pair.first], b[pair.second]) > tolerance)
}

// Two loops end on the pair that they began with. If that's part of a departure, and the walk could
// have begun outside it, then one departure is cut in two.
pub spec fn Paired.cuts_a_departure(self, first: Route, second: Route, tolerance: Square) -> Bool {
  require @fits(first, second, max_square)

  first.is_loop()
    and second.is_loop()
    and @gap(@pairs[0], first, second) > tolerance
    and any pair in @pairs { @gap(pair, first, second) <= tolerance }
}

// The same pairing of two loops, begun just before any departure that it began in.
pub fn Paired.uncut(
  take self,
  first: Route,
  second: Route,
  rules: Rules,
  tolerance: Square,
) -> Paired {
  proved require @fits(first, second, max_square) and @alignment.suits(first, second, rules)
  claim result.fits(first, second, max_square) and result.alignment.suits(first, second, rules)
  claim if rules.may_move_start { not result.cuts_a_departure(first, second, tolerance) }

  if not (rules.may_move_start and first.is_loop() and second.is_loop()) { return self }
  at = @pairs.find_last_where(pair => @gap(pair, first, second) <= tolerance) else return self
  (ways, start) = (@alignment, @pairs[at])
  Paired {
    alignment: Alignment {
      first: first.further(ways.first, start.first),
      second: second.further(ways.second, start.second),
    },
    pairs: pairing.turned(@pairs, first.points.size, second.points.size, at),
  }
}
