// Chooses the direction and start to report, of all those that fit the shortest leash. One long
// detour can make many of them fit, so the one that was found may not be the one that was driven.
//
// These are the rules, in order:
// 1. The direction is that of the departures' pairing, if there is one and its direction fits.
// 2. Otherwise it's that of the tidiest pairing from any start. A tie goes forward.
// 3. Two loops that set off together start at their first points, if those fit in that direction.
// 4. Otherwise the start is the tidiest one in that direction.
//
// Searching for the tidiest is slow. Each shortcut below only skips a search whose answer is known.
import ./geometry { Square, squared_gap }
import ./lineup
import ./matching { Alignment, Match, Rules }
import ./pairing { Limits }
import ./route { Route }

pub fn choose(
  first: Route,
  second: Route,
  rules: Rules,
  found: Match,
  of_departures: Alignment?,
  tolerance: Square?,
) -> Alignment {
  proved require found.is_reached(first, second, rules)
  claim result.suits(first, second, rules) and result.distance(first, second) <= found.square
  claim if set_off_together(first, second, tolerance) {
    unmoved = Alignment.unmoved(result.second.is_reversed)
    result == unmoved or unmoved.distance(first, second) > found.square
  }

  limits = Limits { leash: found.square, tolerance: tolerance else found.square }
  Direction { fitting, tidiest } = direction(first, second, rules, found, of_departures, limits)
  is_reversed = fitting.alignment.second.is_reversed

  // Shortcut: with one start, or no gaps at all, rule 4 picks the first points too if they fit.
  is_unbeatable = rules.starts_to_try(first, second) == 1 or found.square == 0

  // Rule 3.
  if set_off_together(first, second, tolerance) or is_unbeatable {
    unmoved = Alignment.unmoved(is_reversed)
    if unmoved == fitting.alignment or unmoved.fits(first, second, found.square) { return unmoved }
  }

  // Rule 4.
  best = tidiest else lineup.tidiest(first, second, rules, fitting, [is_reversed], limits).alignment
  if not best.fits(first, second, found.square) { panic("the tidiest pairing breaks the leash") }
  best
}

// Whether they're two loops whose first points are within the tolerance of each other.
fn set_off_together(first: Route, second: Route, tolerance: Square?) -> Bool {
  first.is_loop()
    and second.is_loop()
    and squared_gap(first.points[0], second.points[0]) <= (tolerance else return false)
}

data Direction {
  // Some start that fits the leash in this direction.
  fitting: Match,

  // The tidiest such start, if choosing the direction already took a search for it.
  tidiest: Alignment? = none,
}

fn direction(
  first: Route,
  second: Route,
  rules: Rules,
  found: Match,
  of_departures: Alignment?,
  limits: Limits,
) -> Direction {
  proved require found.is_reached(first, second, rules)
  claim result.fitting.square == found.square and result.fitting.fits(first, second)
  claim result.fitting.alignment.suits(first, second, rules)
  claim if result.tidiest is some(best) {
    best.suits(first, second, rules)
      and best.second.is_reversed == result.fitting.alignment.second.is_reversed
  }

  // Rule 1, if the departures go the way that was found.
  is_reversed = found.alignment.second.is_reversed
  if of_departures?.second.is_reversed == is_reversed { return Direction { fitting: found } }

  // There's no choice unless the other direction is allowed, and fits too.
  if not rules.may_reverse { return Direction { fitting: found } }
  other = matching.in_direction(first, second, rules, not is_reversed, found.square)
    else return Direction { fitting: found }
  turned = Match { ..found, alignment: other.alignment }

  // Rule 1, if they go the other way.
  if of_departures is not none { return Direction { fitting: turned } }

  // Shortcut: with no gaps at all, the two directions tie.
  (forward, backward) = if is_reversed { (turned, found) } else { (found, turned) }
  if found.square == 0 { return Direction { fitting: forward } }

  // Rule 2.
  tidiest = lineup.tidiest(first, second, rules, forward, rules.directions(), limits).alignment
  Direction { fitting: if tidiest.second.is_reversed { backward } else { forward }, tidiest }
}
