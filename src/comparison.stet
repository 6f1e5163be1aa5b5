// Works out what a report says of two routes whose distance is known.
import ./geometry { Square, max_square, squared_gap }
import ./lineup { Lineup }
import ./matching { Alignment, Match, Rules }
import ./orientation
import ./paired { Paired }
import ./pairing { Limits }
import ./route { Route, Way }

pub data Comparison {
  // The distance, with the direction and start that are reported. Its points are paired only if
  // they're asked for, since that takes far longer than choosing those.
  on_leash: Match,

  // A pair is wide if its squared gap is over this. With no chosen distance it's the leash, so that
  // no pair is wide.
  tolerance: Square,

  // Stays within the tolerance the most, on any leash. The shortest one would blur a detour, by
  // dragging the other walker to wherever it's nearest the detour's far end. It's none if the
  // routes never part.
  off_leash: Paired?,
}

// `tolerance` is the square of the distance that --within chose, if it was given.
pub fn compare(
  first: Route,
  second: Route,
  rules: Rules,
  found: Match,
  tolerance: Square?,
) -> Comparison {
  proved require found.is_reached(first, second, rules)
  claim result.on_leash.square == found.square and result.on_leash.fits(first, second)
  claim result.on_leash.alignment.suits(first, second, rules)
  claim result.tolerance == (tolerance else found.square)
  claim (result.off_leash is none) == (found.square <= result.tolerance)
  claim if result.off_leash is some(paired) {
    paired.fits(first, second, max_square) and paired.alignment.suits(first, second, rules)
  }

  claim if rules.may_move_start and result.off_leash is some(paired) {
    not paired.cuts_a_departure(first, second, result.tolerance)
  }

  // Loops that set off together are said to start elsewhere only if that shortens the leash.
  claim if tolerance is not none
      and first.is_loop()
      and second.is_loop()
      and squared_gap(first.points[0], second.points[0]) <= result.tolerance {
    ways = result.on_leash.alignment
    unmoved = Alignment { first: Way {}, second: Way { is_reversed: ways.second.is_reversed } }
    ways == unmoved or unmoved.distance(first, second) > found.square
  }

  off_leash = departure_pairing(first, second, rules, found, tolerance else found.square)
  alignment = orientation.choose(first, second, rules, found, off_leash?.alignment, tolerance)
  Comparison {
    on_leash: Match { ..found, alignment },
    tolerance: tolerance else found.square,
    off_leash,
  }
}

// The tidiest pairing in the reported direction and start.
pub fn Comparison.printed_pairing(self, first: Route, second: Route) -> Paired {
  proved require @on_leash.fits(first, second)
  claim result.alignment == @on_leash.alignment and result.fits(first, second, @on_leash.square)

  Paired.of_match(@on_leash, first, second, @tolerance)
}

// The pairing that the departures are read from, or none if the routes never part.
fn departure_pairing(
  first: Route,
  second: Route,
  rules: Rules,
  found: Match,
  tolerance: Square,
) -> Paired? {
  proved require found.is_reached(first, second, rules)
  claim (result is none) == (found.square <= tolerance)
  claim if result is some(paired) {
    paired.fits(first, second, max_square) and paired.alignment.suits(first, second, rules)
  }

  claim if rules.may_move_start and result is some(paired) {
    not paired.cuts_a_departure(first, second, tolerance)
  }

  if found.square <= tolerance { return none }
  loose = Limits { leash: max_square, tolerance }
  Lineup { alignment, most_wide } =
    lineup.tidiest(first, second, rules, found, rules.directions(), loose)
  paired = Paired.under_limits(alignment, first, second, Limits { ..loose, most_wide })
    else panic("the search for the tidiest pairing miscounted its wide pairs")
  paired.uncut(first, second, rules, tolerance)
}
