import ./geometry { max_square }
import ./model { Sketch, drawn, points }

fn open_grid(first: Sketch, second: Sketch, tolerance: u8) -> (Grid, List<Range>) {
  limits = Limits { leash: max_square, tolerance: tolerance % 32, most_wide: 12 }
  grid = Grid { guide: drawn(first), track: drawn(second), limits }
  (grid, List.filled(first.size, Range { from: 0, to: second.size }))
}

fn fewest(guide: [Point], track: [Point], tolerance: u8, budget: Int) -> Int? {
  count = try model.fewest_wide_pairs(guide, track, Int.max_value(), tolerance % 32)
  if count <= budget { count } else { none }
}

type Budget = Int where 0 <= it <= 12

test "the costs after some sources are the model's, from the best of them" (
  first: Sketch,
  second: Sketch,
  tolerance: u8,
  budget: Budget,
  picks: (u8, u8, u8),
) {
  (grid, corridor) = open_grid(first, second, tolerance)
  (row, from) = (Int(picks.0) % first.size, Int(picks.1) % second.size)
  sources = Range { from, to: from + 1 + Int(picks.2) % (second.size - from) }
  costs = grid.costs_after(row, sources, corridor, budget)
  for end in 0..second.size {
    starts = List.filled_by(end + 1, start => start).filter(start => from <= start < sources.to)
    expect costs.at(end)?.wide_pairs
      == starts
        .filter_map(start => {
          fewest(grid.guide[row..], grid.track[start..end + 1], tolerance, budget)
        })
        .min()
  }
}

test "the costs before a cell are the model's" (
  first: Sketch,
  second: Sketch,
  tolerance: u8,
  budget: Budget,
  picks: (u8, u8),
) {
  (grid, corridor) = open_grid(first, second, tolerance)
  (row, column) = (Int(picks.0) % first.size, Int(picks.1) % second.size)
  costs = grid.costs_before(row, column, corridor, budget)
  for start in 0..=column {
    expect costs.at(start)?.wide_pairs
      == fewest(grid.guide[..row + 1], grid.track[start..column + 1], tolerance, budget)
  }
}

test "a trail's pairs add up to its cost, which is the model's" (
  first: Sketch,
  second: Sketch,
  tolerance: u8,
  pick: u8,
) {
  (grid, corridor) = open_grid(first, second, tolerance)
  span = Range { from: Int(pick) % second.size, to: second.size }
  trail = grid.trail(span, corridor, 12) else panic("no path has more pairs than that")
  var total = Cost { wide_pairs: 0, total_gap: 0 }, reached = span.from
  for row, lane in trail.lanes {
    expect reached - 1 <= lane.from <= reached and lane.from < lane.to
    for column in lane.from..lane.to { total = total.plus(grid.price(row, column)) }
    reached = lane.to
  }

  expect trail.lanes.size == first.size and trail.lanes[0].from == span.from and reached == span.to
  expect total == trail.cost
  expect total.wide_pairs == fewest(grid.guide, grid.track[span.from..], tolerance, 12)
}

test "a trail keeps to its corridor, even if that breaks the leash" {
  line = points([(0, 0), (5, 0), (10, 0)])
  grid = Grid { guide: line, track: line, limits: Limits { leash: 25, tolerance: 0, most_wide: 6 } }
  corner = [Range { from: 0, to: 1 }, Range { from: 0, to: 1 }, Range { from: 0, to: 3 }]
  expect grid.trail(Range { from: 0, to: 3 }, corner, 6)?.cost.wide_pairs == 2

  far = Grid { ..grid, limits: Limits { ..grid.limits, leash: 24 } }
  expect far.trail(Range { from: 0, to: 3 }, corner, 6) is none
  expect far.trail(Range { from: 0, to: 3 }, corner, 14)?.cost.wide_pairs == 14
}
