// Why it's enough to reverse only one route, and to move only one start.
part of matching

// However the rules let each route be walked, the walks are at least the distance apart.
pub proof fn no_walks_are_closer(first: Route, second: Route, rules: Rules, one: Way, other: Way) {
  require rules.allows(first, one) and rules.allows(second, other)
  claim distance(first, second, rules) <= frechet.distance(first.walked(one), second.walked(other))

  // If the first goes backward, turning both round leaves only the starts to deal with.
  if one.is_reversed {
    frechet.reversing_both(first.walked(one), second.walked(other))
    no_start_is_closer(first, second, rules, first.opposite(one), second.opposite(other))
  } else {
    no_start_is_closer(first, second, rules, one, other)  // There's nothing to turn.
  }
}

proof fn no_start_is_closer(first: Route, second: Route, rules: Rules, one: Way, other: Way) {
  require rules.allows(first, one) and rules.allows(second, other) and not one.is_reversed
  claim least(first, second, rules, other.is_reversed, rules.starts_to_try(first, second))
    <= frechet.distance(first.walked(one), second.walked(other))

  (a, b) = (first.walked(one), second.walked(other))
  if rules.start_count(second) == 1 {
    is_tried(first, second, rules, other.is_reversed, one.start)
  } else if one.start == 0 {
    is_tried(first, second, rules, other.is_reversed, other.start)
  } else {
    // Both are loops, so both starts can go on until the first is back at its own.
    steps = first.start_count() - one.start
    moved = second.further(other, frechet.matching_start(a, b, steps))
    is_tried(first, second, rules, other.is_reversed, moved.start)
  }
}

proof fn is_tried(first: Route, second: Route, rules: Rules, is_reversed: Bool, start: Size) {
  spec square = least(first, second, rules, is_reversed, rules.starts_to_try(first, second))

  require start < rules.starts_to_try(first, second)

  claim square <= rules.alignment(second, is_reversed, start).distance(first, second)

  prove square <= from_start(first, second, rules, is_reversed, start)
}
