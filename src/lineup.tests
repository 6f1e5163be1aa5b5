import ./model { LongTrip }
import ./ticks

fn cost_in(alignment: Alignment, first: Route, second: Route, limits: Limits) -> Cost? {
  (a, b) = (first.walk(alignment.first), second.walk(alignment.second))
  whole = try pairing.tidiest(a, b, Limits { ..limits, most_wide: Int.max_value() })
  are_loops = first.is_loop() and second.is_loop()
  cost = Cost {
    wide_pairs: whole.cost.wide_pairs - model.wide_repeats(a, b, Int(limits.tolerance)),
    total_gap: whole.cost.total_gap - if are_loops { ticks.of(model.gap(a[0], b[0])) } else { 0 },
  }

  if cost.wide_pairs <= limits.most_wide { cost } else { none }
}

test "finds the alignment that trying every one would, even in a tie" (
  trips: (LongTrip, LongTrip),
  rules: Rules,
  drawn: (u8, u8, u8?),
) {
  (first, second) = (trips.0.route(), trips.1.route())
  leash = matching.measure(first, second, rules).square + each(0, drawn.0 % 16, 99)
  most_wide = drawn.2.map(most => Int(most % 24)) else Int.max_value()
  limits = Limits { leash, tolerance: drawn.1 % 20, most_wide }
  directions: List<Bool> = if rules.may_reverse { [false, true] } else { [false] }

  var tidiest: (Alignment, Cost)? = none
  for is_reversed in directions {
    count = rules.starts_to_try(first, second)
    all = List.filled_by(count, start => rules.alignment(second, is_reversed, start))
    nearest_first = all.sorted_by(ways => {
      model.gap(first.point_at(ways.first, 0), second.point_at(ways.second, 0))
    })

    for alignment in nearest_first {
      cost = cost_in(alignment, first, second, limits) else continue
      rounding = 2 * ticks.max_error * (first.points.size + second.points.size)
      if tidiest is some((_, kept)) and not cost.is_below(kept, rounding) { continue }
      tidiest = (alignment, cost)
    }
  }

  expect best(first, second, rules, directions, limits)?.alignment == tidiest?.0
}
