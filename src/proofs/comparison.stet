// Why a comparison always has its pairings.
part of comparison

// Some pairing in this alignment keeps the limits.
spec fn can_keep(alignment: Alignment, first: Route, second: Route, limits: Limits) -> Bool {
  alignment.is_in_range(first, second)
    and limits.can_be_kept(first.walked(alignment.first), second.walked(alignment.second))
}

spec fn Paired.keeps(self, first: Route, second: Route, limits: Limits) -> Bool {
  @alignment.is_in_range(first, second)
    and limits.are_kept(@pairs, first.walked(@alignment.first), second.walked(@alignment.second))
}

proof fn match_keeps_its_leash(
  first: Route,
  second: Route,
  rules: Rules,
  found: Match,
  tight: Limits,
) {
  require found.is_reached(first, second, rules)
  require tight.leash == found.square and tight.most_wide == Int.max_value()
  claim can_keep(found.alignment, first, second, tight)

  (a, b) = (first.walked(found.alignment.first), second.walked(found.alignment.second))
  pairing.is_long_enough(a, b, tight, a.size, b.size)
}
