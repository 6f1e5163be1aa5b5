// Why a comparison always has its pairings.
part of comparison

// Some pairing in this alignment keeps the limits.
spec fn can_keep(alignment: Alignment, first: Route, second: Route, limits: Limits) -> Bool {
  alignment.is_in_range(first, second)
    and limits.can_be_kept(first.walked(alignment.first), second.walked(alignment.second))
}

spec fn Paired.keeps(self, first: Route, second: Route, limits: Limits) -> Bool {
  @alignment.is_in_range(first, second)
    and limits.are_kept(@pairs, first.walked(@alignment.first), second.walked(@alignment.second))
}

proof fn keeps_to_its_distance(paired: Paired, first: Route, second: Route, limits: Limits) {
  require paired.keeps(first, second, limits)
  claim paired.alignment.distance(first, second) <= limits.leash

  (a, b) = (first.walked(paired.alignment.first), second.walked(paired.alignment.second))
  pairing.no_leash_is_shorter(a, b, paired.pairs, limits.leash)
}

proof fn match_keeps_its_leash(
  first: Route,
  second: Route,
  rules: Rules,
  found: Match,
  tight: Limits,
) {
  require found.is_reached(first, second, rules)
  require tight.leash == found.square and tight.most_wide == Int.max_value()
  claim can_keep(found.alignment, first, second, tight)

  (a, b) = (first.walked(found.alignment.first), second.walked(found.alignment.second))
  pairing.is_long_enough(a, b, tight, a.size, b.size)
}
