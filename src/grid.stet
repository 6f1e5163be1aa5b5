// Prices pairings as paths through a grid, which has a row for each point of a guide and a column
// for each point of a track. Unlike in `pairing`, a path may begin at any of several columns, can
// be kept to a corridor, and may break the leash at a price.
//
// A path or a corridor has a lane for each row, which is a range of columns. Neither edge of its
// lanes ever goes back.
import ./cost { Cost, cheapest_of, grid_margin }
import ./geometry { Point, squared_gap }
import ./pairing { Limits, Moves }
import ./range { Range }
import ./ticks

pub data Grid { guide: List<Point>, track: List<Point>, limits: Limits }

// A pair that breaks the leash counts as more wide pairs than the limits allow in all.
pub inline fn Grid.price(self, row: Size, column: Size) -> Cost {
  gap = squared_gap(@guide[row], @track[column])
  wide_pairs = if gap > @limits.tolerance { 1 } else { 0 }
  Cost {
    wide_pairs: if gap > @limits.leash { @limits.most_wide + 1 } else { wide_pairs },
    total_gap: ticks.of(gap),
  }
}

// The cheapest way to each column of a row. Only those in `reached` are up to date.
pub type Costs { first_column: Size, costs: List<Cost?>, reached: Range }

pub fn Costs.at(self, column: Int) -> Cost? {
  if @reached.from <= column < @reached.to { @costs[column - @first_column] } else { none }
}

// The costs of getting to the last row from any of `sources` in `first_row`, along the corridor and
// with no more than `budget` wide pairs. Each row's moves are passed to `keep`.
fn Grid.sweep(
  self,
  first_row: Size,
  sources: Range,
  corridor: [Range],
  budget: Int,
  keep: fn(Moves),
) -> Costs {
  (free, base) = (Cost { wide_pairs: 0, total_gap: 0 }, sources.from)
  var costs: List<Cost?> = List.filled(corridor[corridor.size - 1].to - base, none)

  // Each source is a diagonal step from a free place in the row before.
  var reached = Range { from: base, to: sources.to - 1 }
  for column in reached.from..reached.to { costs[column - base] = free }
  for row in first_row..@guide.size {
    (above, lane) = (reached, corridor[row])
    var column = max(above.from, lane.from), left: Cost? = none
    var diagonal: Cost? = if column > above.from { costs[column - 1 - base] } else { none }
    if row == first_row { diagonal = free }

    var moves = Moves { from: column, list: [] }
    reached = Range { from: column, to: column }
    while column < lane.to and (column <= above.to or left is not none) {
      (move, before) = cheapest_of(diagonal, costs[column - base], left, grid_margin)
      diagonal = costs[column - base]
      left = before.map(cost => cost.plus(@price(row, column)))
      if left is some(cost) and cost.wide_pairs > budget { left = none }
      costs[column - base] = left
      moves.list.push(move)
      if left is not none {
        reached.to = column + 1
      } else if column == reached.from {
        reached.from += 1
      }

      column += 1
    }

    if reached.is_empty() { break }
    keep(moves)
  }

  Costs { first_column: base, costs, reached }
}

// The costs of getting to the last row from any of `sources` in `row`.
pub fn Grid.costs_after(self, row: Size, sources: Range, corridor: [Range], budget: Int) -> Costs {
  @sweep(row, sources, corridor, budget, _ => {})
}

// The costs of getting to one cell from each column of the first row.
pub fn Grid.costs_before(self, row: Size, column: Size, corridor: [Range], budget: Int) -> Costs {
  // The grid is turned round about that cell, which becomes its first.
  turned = Grid {
    guide: @guide[..row + 1].reversed(),
    track: @track[..column + 1].reversed(),
    limits: @limits,
  }

  lanes = corridor[..row + 1].reversed().map(lane => {
    Range { from: max(column + 1 - lane.to, 0), to: column + 1 - lane.from }
  })

  Costs { costs, reached, .. } = turned.costs_after(0, Range.only(0), lanes, budget)
  Costs {
    first_column: column + 1 - costs.size,
    costs: costs.reversed(),
    reached: Range { from: column + 1 - reached.to, to: column + 1 - reached.from },
  }
}

pub data Trail { lanes: List<Range>, cost: Cost }

// The cheapest path that takes in just the columns of `span`, if there's one within the budget.
pub fn Grid.trail(self, span: Range, corridor: [Range], budget: Int) -> Trail? {
  var rows = List<Moves>()
  narrowed = corridor.map(lane => Range { ..lane, to: min(lane.to, span.to) })
  cost =
    try @sweep(0, Range.only(span.from), narrowed, budget, row => rows.push(row)).at(span.to - 1)

  var lanes = List<Range>(), to = span.to
  for row in reverse rows {
    var from = to - 1
    while row.at(from) is :second { from -= 1 }
    lanes.push(Range { from, to })
    to = if row.at(from) is :both { from } else { from + 1 }
  }

  Trail { lanes: lanes.reversed(), cost }
}
