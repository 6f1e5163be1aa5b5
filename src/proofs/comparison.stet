// Why a comparison always has its pairings.
part of comparison

// Some pairing in this alignment keeps the limits.
spec fn can_keep(alignment: Alignment, first: Route, second: Route, limits: Limits) -> Bool {
  alignment.is_in_range(first, second)
    and limits.can_be_kept(first.walked(alignment.first), second.walked(alignment.second))
}

spec fn Paired.keeps(self, first: Route, second: Route, limits: Limits) -> Bool {
  @alignment.is_in_range(first, second)
    and limits.are_kept(@pairs, first.walked(@alignment.first), second.walked(@alignment.second))
}

proof fn keeps_to_its_distance(paired: Paired, first: Route, second: Route, limits: Limits) {
  require paired.keeps(first, second, limits)
  claim paired.alignment.distance(first, second) <= limits.leash

  (a, b) = (first.walked(paired.alignment.first), second.walked(paired.alignment.second))
  pairing.no_leash_is_shorter(a, b, paired.pairs, limits.leash)
}

proof fn keeps_a_long_enough_leash(ways: Alignment, first: Route, second: Route, limits: Limits) {
  require ways.is_in_range(first, second) and limits.most_wide == Int.max_value()
  claim if ways.distance(first, second) <= limits.leash { can_keep(ways, first, second, limits) }

  (a, b) = (first.walked(ways.first), second.walked(ways.second))
  pairing.is_long_enough(a, b, limits, a.size, b.size)
}
