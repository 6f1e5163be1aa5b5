fn total(total_gap: i128) -> Cost { Cost { wide_pairs: 0, total_gap } }

test "a pairing takes totals up to 32 ticks apart as a tie, and a grid only equal ones" {
  (margin, apart) = each((pairing_margin, 32), (grid_margin, 0))
  expect cheapest_of(total(apart), total(0), total(0), margin).0 == :both
  expect cheapest_of(total(apart + 1), total(0), total(0), margin).0 == :first
  expect cheapest_of(none, total(apart), total(0), margin).0 == :first
  expect cheapest_of(none, total(apart + 1), total(0), margin).0 == :second
}
