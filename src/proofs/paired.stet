// Why a match always has a pairing.
part of paired

// Some pairing in this alignment keeps the limits.
spec fn can_keep(alignment: Alignment, first: Route, second: Route, limits: Limits) -> Bool {
  alignment.is_in_range(first, second)
    and limits.can_be_kept(first.walked(alignment.first), second.walked(alignment.second))
}

proof fn keeps_a_long_enough_leash(ways: Alignment, first: Route, second: Route, limits: Limits) {
  require ways.is_in_range(first, second) and limits.most_wide == Int.max_value()
  claim if ways.distance(first, second) <= limits.leash { can_keep(ways, first, second, limits) }

  (a, b) = (first.walked(ways.first), second.walked(ways.second))
  pairing.is_long_enough(a, b, limits, a.size, b.size)
}
