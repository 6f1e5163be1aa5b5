// Pairs up the points of two routes whose distance is known.
import ./geometry { Square, max_square, squared_gap }
import ./lineup
import ./matching { Alignment, Match, Rules }
import ./paired { Paired }
import ./pairing { Limits }
import ./route { Route, Way }

pub data Comparison {
  // The distance, with the direction and start that are reported. Its points are paired only if
  // they're asked for, since that takes far longer than choosing those.
  on_leash: Match,
  tolerance: Square,

  // Stays within the tolerance the most, on any leash. The shortest one would blur a detour, by
  // dragging the other walker to wherever it's nearest the detour's far end. It's none if the
  // routes never part.
  off_leash: Paired?,
}

// `within` is the square of the chosen distance, if there is one.
pub fn compare(
  first: Route,
  second: Route,
  rules: Rules,
  found: Match,
  within: Square?,
) -> Comparison {
  spec chosen = within else found.square

  proved require found.is_reached(first, second, rules)
  claim result.on_leash.square == found.square and result.on_leash.fits(first, second)
  claim result.on_leash.alignment.suits(first, second, rules)
  claim (result.off_leash is none) == (found.square <= chosen)
  claim if result.off_leash is some(paired) {
    paired.fits(first, second, max_square) and paired.alignment.suits(first, second, rules)
  }

  claim if rules.may_move_start and result.off_leash is some(paired) {
    not paired.cuts_a_departure(first, second, chosen)
  }

  // Loops that set off together are said to start elsewhere only if that shortens the leash.
  claim if within is some(limit)
      and first.is_loop()
      and second.is_loop()
      and squared_gap(first.points[0], second.points[0]) <= limit {
    ways = result.on_leash.alignment
    unmoved = Alignment { first: Way {}, second: Way { is_reversed: ways.second.is_reversed } }
    ways == unmoved or unmoved.distance(first, second) > found.square
  }

  tolerance = within else found.square
  off_leash: Paired? = if found.square > tolerance {
    departure_pairing(first, second, rules, found, tolerance)
  } else {
    none
  }

  (known, may_turn) = direction(first, second, rules, found, off_leash)
  on_leash = Match { ..found, alignment: lined_up(first, second, rules, known, may_turn, within) }
  Comparison { on_leash, tolerance, off_leash }
}

// The tidiest pairing in the reported direction and start.
pub fn Comparison.printed_pairing(self, first: Route, second: Route) -> Paired {
  proved require @on_leash.fits(first, second)
  claim result.alignment == @on_leash.alignment and result.fits(first, second, @on_leash.square)

  Paired.of_match(@on_leash, first, second, @tolerance)
}

// The pairing that the departures are read from.
fn departure_pairing(
  first: Route,
  second: Route,
  rules: Rules,
  found: Match,
  tolerance: Square,
) -> Paired {
  proved require found.is_reached(first, second, rules)
  claim result.fits(first, second, max_square) and result.alignment.suits(first, second, rules)
  claim if rules.may_move_start { not result.cuts_a_departure(first, second, tolerance) }

  loose = Limits { leash: max_square, tolerance }
  chosen = lineup.tidiest(first, second, rules, found, rules.directions(), loose)
  paired = Paired.under_limits(chosen.alignment, first, second, Limits {
    ..loose,
    most_wide: chosen.most_wide,
  }) else panic("the search for the tidiest pairing miscounted its wide pairs")

  paired.uncut(first, second, rules, tolerance)
}

// A match on the shortest leash in the direction to report, and whether it's still open that the
// other direction is tidier. One long detour can make both tie for the distance, so the one that
// was found may not be the one that was driven.
fn direction(
  first: Route,
  second: Route,
  rules: Rules,
  found: Match,
  off_leash: Paired?,
) -> (Match, Bool) {
  proved require found.is_reached(first, second, rules)
  claim result.0.square == found.square and result.0.fits(first, second)
  claim result.0.alignment.suits(first, second, rules) and (rules.may_reverse or not result.1)

  // If both directions fit the leash, the detours tell which was driven.
  is_reversed = found.alignment.second.is_reversed
  if not rules.may_reverse or off_leash?.alignment.second.is_reversed == is_reversed {
    return (found, false)
  }

  other = matching.in_direction(first, second, rules, not is_reversed, found.square)
    else return (found, false)
  turned = Match { ..found, alignment: other.alignment }
  if off_leash is not none { return (turned, false) }

  // With no gaps at all they're as tidy as each other, and a tie goes forward.
  (if is_reversed { turned } else { found }, found.square > 0)
}

// The direction and start to report. The search for the tidiest is skipped if it can't matter.
fn lined_up(
  first: Route,
  second: Route,
  rules: Rules,
  known: Match,
  may_turn: Bool,
  within: Square?,
) -> Alignment {
  proved require known.fits(first, second) and known.alignment.suits(first, second, rules)
  proved require rules.may_reverse or not may_turn
  claim result.suits(first, second, rules) and result.distance(first, second) <= known.square
  claim if set_off_together(first, second, within) {
    unmoved = Alignment.unmoved(result.second.is_reversed)
    result == unmoved or unmoved.distance(first, second) > known.square
  }

  // With one start to choose from, or no gaps at all, no other start is tidier either.
  prefers_unmoved = set_off_together(first, second, within)
    or rules.starts_to_try(first, second) == 1
    or known.square == 0
  if prefers_unmoved and not may_turn {
    unmoved = Alignment.unmoved(known.alignment.second.is_reversed)
    if unmoved == known.alignment or unmoved.fits(first, second, known.square) { return unmoved }
  }

  tight = Limits { leash: known.square, tolerance: within else known.square }
  directions = if may_turn { rules.directions() } else { [known.alignment.second.is_reversed] }
  best = lineup.tidiest(first, second, rules, known, directions, tight).alignment
  unmoved = Alignment.unmoved(best.second.is_reversed)
  if prefers_unmoved and unmoved.fits(first, second, known.square) { return unmoved }
  if not best.fits(first, second, known.square) { panic("the tidiest pairing breaks the leash") }
  best
}

// Whether they're two loops whose first points are within the chosen distance of each other.
fn set_off_together(first: Route, second: Route, within: Square?) -> Bool {
  limit = within else return false
  first.is_loop() and second.is_loop() and squared_gap(first.points[0], second.points[0]) <= limit
}
