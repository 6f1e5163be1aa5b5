// Why a comparison always has its pairings.
part of comparison

// Some pairing in this alignment keeps the limits.
spec fn can_keep(alignment: Alignment, first: Route, second: Route, limits: Limits) -> Bool {
  alignment.is_in_range(first, second)
    and limits.can_be_kept(first.walked(alignment.first), second.walked(alignment.second))
}

// It fits the leash, and its cost has the true number of wide pairs.
spec fn Paired.is_counted(self, first: Route, second: Route, limits: Limits) -> Bool {
  if not @fits(first, second, limits.leash) { return false }
  (a, b) = (first.walked(@alignment.first), second.walked(@alignment.second))
  @cost.wide_pairs == pairing.wide_count(@pairs, a, b, limits.tolerance)
}

proof fn match_keeps_its_leash(
  first: Route,
  second: Route,
  rules: Rules,
  found: Match,
  tight: Limits,
) {
  require found.is_reached(first, second, rules)
  require tight.leash == found.square and tight.most_wide == Int.max_value()
  claim can_keep(found.alignment, first, second, tight)

  (a, b) = (first.walked(found.alignment.first), second.walked(found.alignment.second))
  pairing.is_long_enough(a, b, tight, a.size, b.size)
}

proof fn longer_leash_loses_nothing(
  first: Route,
  second: Route,
  paired: Paired,
  tight: Limits,
  loose: Limits,
) {
  require paired.is_counted(first, second, tight) and loose.leash >= tight.leash
  require loose.tolerance == tight.tolerance and loose.most_wide >= paired.cost.wide_pairs
  claim can_keep(paired.alignment, first, second, loose)

  (a, b) = (first.walked(paired.alignment.first), second.walked(paired.alignment.second))
  pairing.is_kept_by(a, b, loose, paired.pairs)
}
