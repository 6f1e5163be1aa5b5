// Finds the direction and start in which two routes pair up most tidily.
//
// Pairing them from every start would take cubic time. But the cheapest paths from two starts never
// need to cross, so the path from a middle start splits the grid between the starts on either side
// of it (Maes, "On a cyclic string-to-string correction problem", 1990).
import ./cost { Cost, rounding_margin }
import ./geometry { Square, squared_gap }
import ./grid { Grid }
import ./matching { Alignment, Match, Rules }
import ./paired { Paired }
import ./pairing { Limits }
import ./range { Range }
import ./route { Route }
import ./starts { Walks }

// The alignment's tidiest pairing has no more than `most_wide` wide pairs.
pub data Lineup { alignment: Alignment, most_wide: Int }

// Each try allows about this many times as many wide pairs as the one before.
const growth = 4

// Of the alignments in these directions, the one whose pairing within the limits has the fewest
// wide pairs and then the least total gap. Two loops end on the pair that they began with, which
// counts once, so that it doesn't matter where they begin.
//
// `known` is one that keeps the limits. A try takes time for each wide pair that it allows, so this
// begins with none, and allows more until it finds one.
pub fn tidiest(
  first: Route,
  second: Route,
  rules: Rules,
  known: Match,
  directions: [Bool],
  limits: Limits,
) -> Lineup {
  proved require known.fits(first, second) and known.alignment.suits(first, second, rules)
  proved require rules.may_reverse or not directions.has(true)
  proved require directions.has(known.alignment.second.is_reversed)
  claim result.alignment.suits(first, second, rules)
  claim directions.has(result.alignment.second.is_reversed)

  // Up to here, a try costs little beside pairing every point with every other.
  few = (first.points.size + second.points.size) / 256
  var most_wide = 0, enough: Int? = none
  loop {
    found = best(first, second, rules, directions, Limits { ..limits, most_wide })
    if found is some(lineup) { return lineup }
    if most_wide == enough {
      panic("the search for the tidiest pairing gave up, though a pairing fits the leash")
    }

    most_wide = growth * (most_wide + 1) - 1

    // The pairing of `known` shows how many are enough. It's put off because a far fix makes it
    // slow to work out, and far more than enough.
    if most_wide > few and enough is none {
      paired = Paired.of_match(known, first, second, limits.tolerance)
      enough = paired.wide_count(first, second, limits.tolerance)
    }

    // The last tries are the slow ones, and might all fail. So once the count that's sure to be
    // enough is under two steps away, it's tried in their place.
    if enough is some(count) and count < growth * growth * most_wide { most_wide = count }
  }
}

// One try of `tidiest`, which finds none if no alignment keeps the limits.
fn best(first: Route, second: Route, rules: Rules, directions: [Bool], limits: Limits) -> Lineup? {
  proved require rules.may_reverse or not directions.has(true)
  claim if result is some(found) {
    found.alignment.suits(first, second, rules)
      and directions.has(found.alignment.second.is_reversed)
  }

  most_pairs = first.points.size + second.points.size
  bounded = Limits { ..limits, most_wide: min(limits.most_wide, most_pairs) }
  courses = directions.map(is_reversed => Course(first, second, rules, is_reversed, bounded))
  floors = courses.map(course => course.floors())
  var search = Search { most_wide: bounded.most_wide, margin: rounding_margin(most_pairs) }

  // The more promising direction goes first, since what it finds often rules out all of the other.
  var order = List.filled_by(courses.size, at => at)
  order.sort_by(at => floors[at].map(floor => floor.cost.wide_pairs).min() else Int.max_value())
  for at in order { search.try_all(courses[at], floors[at]) }

  choice = try search.best
  Lineup {
    alignment: rules.alignment(second, choice.is_reversed, choice.start),
    most_wide: courses[0].budget(choice.cost.wide_pairs),
  }
}

// A direction and a start, with its cost or a floor under that.
data Choice { is_reversed: Bool, start: Size, first_gap: Square, cost: Cost }

// A tie goes to the forward direction, then to the closer first pair, and then to the earlier
// start.
fn Choice.rank(self) -> (Bool, Square, Size) { (@is_reversed, @first_gap, @start) }

// The walks in one direction. Each takes in `size` columns of the grid, from its start on.
type Course { grid: Grid, size: Size, is_reversed: Bool, are_loops: Bool }

fn Course.new(
  first: Route,
  second: Route,
  rules: Rules,
  is_reversed: Bool,
  limits: Limits,
) -> Course {
  claim result.is_reversed == is_reversed
  claim result.start_count() == rules.starts_to_try(first, second)

  Walks { guide, track, size } = rules.walks(first, second, is_reversed)
  are_loops = first.is_loop() and second.is_loop()
  Course { grid: Grid { guide, track, limits }, size, is_reversed, are_loops }
}

fn Course.start_count(self) -> Int { @grid.track.size - @size + 1 }

spec fn Course.offers(self, choice: Choice) -> Bool {
  choice.is_reversed == @is_reversed and choice.start < @start_count()
}

// The same lane in every row.
fn Course.straight(self, from: Size, to: Size) -> List<Range> {
  List.filled(@grid.guide.size, Range { from, to })
}

fn Course.choice(self, start: Size, path: Cost) -> Choice {
  claim result.is_reversed == @is_reversed and result.start == start

  cost = if @are_loops { path.minus(@grid.price(0, start)) } else { path }
  first_gap = squared_gap(@grid.guide[0], @grid.track[start])
  Choice { is_reversed: @is_reversed, start, first_gap, cost }
}

// How many wide pairs a path may have, with any pair that it repeats.
fn Course.budget(self, most_wide: Int) -> Int {
  most_wide + if @are_loops { 1 } else { 0 }
}

// The starts that might keep the limits. Each has the cost of getting to its end from any start in
// its half. The halves are apart since the first and last starts are neighbors on the loop, and a
// sweep that had both would span the whole grid.
fn Course.floors(self) -> List<Choice> {
  claim every floor in result { @offers(floor) }

  (count, budget) = (@start_count(), @budget(@grid.limits.most_wide))
  var floors = List<Choice>()
  for half in [Range { from: 0, to: count / 2 }, Range { from: count / 2, to: count }] {
    if half.is_empty() { continue }
    ends = @grid.costs_after(0, half, @straight(half.from, half.to + @size - 1), budget)
    for start in half.from..half.to {
      if ends.at(start + @size - 1) is some(cost) { floors.push(@choice(start, cost)) }
    }
  }

  floors
}

// The cheapest path from a start, however dear. A low budget is quicker, so it's raised by steps.
fn Course.trail(self, start: Size, corridor: [Range], most_wide: Int) -> grid.Trail {
  var budget = 2 * most_wide + 2
  loop {
    found = @grid.trail(Range { from: start, to: start + @size }, corridor, budget)
    if take found is some(trail) { return trail }
    budget *= 4
  }
}

// `most_wide` falls to that of the best choice so far.
type Search { most_wide: Int, margin: Int, best: Choice? = none }

fn Search.would_take(self, choice: Choice) -> Bool {
  if choice.cost.wide_pairs > @most_wide { return false }
  best = @best else return true
  if choice.cost.is_below(best.cost, @margin) { return true }
  not best.cost.is_below(choice.cost, @margin) and choice.rank() < best.rank()
}

fn Search.offer(edit self, choice: Choice) {
  claim identical(@best, old @best) or identical(@best, choice)

  if @would_take(choice) { (@best, @most_wide) = (choice, choice.cost.wide_pairs) }
}

fn Search.try_all(edit self, course: Course, floors: [Choice]) {
  proved require every floor in floors { course.offers(floor) }
  claim identical(@best, old @best) or (@best is some(choice) and course.offers(choice))

  // A lone start's floor is its cost.
  if course.start_count() == 1 {
    for floor in floors { @offer(floor) }
    return
  }

  hopeful = floors.filter(floor => @would_take(floor))
  lowest = hopeful.find_min_by(floor => (floor.cost.wide_pairs, floor.cost.total_gap)) else return
  end = course.grid.track.size
  @split_at(course, hopeful, lowest, course.straight(0, 0), course.straight(end, end))
}

// Tries starts whose paths lie between the paths `left` and `right`.
fn Search.try_between(edit self, course: Course, floors: [Choice], left: [Range], right: [Range]) {
  proved require every floor in floors { course.offers(floor) }
  claim identical(@best, old @best) or (@best is some(choice) and course.offers(choice))

  hopeful = floors.filter(floor => @would_take(floor))
  if hopeful.is_empty() { return }
  (row, column) =
    meeting(left, right) else return @split_at(course, hopeful, hopeful.size / 2, left, right)

  // Where the two meet, so do all the paths between them, so two sweeps price them all.
  (corridor, budget) = (between(left, right), course.budget(@most_wide))
  before = course.grid.costs_before(row, column, corridor, budget)
  after = course.grid.costs_after(row, Range.only(column), corridor, budget)
  for floor in hopeful {
    there = before.at(floor.start) else continue
    onward = after.at(floor.start + course.size - 1) else continue
    @offer(course.choice(floor.start, there.plus(onward).minus(course.grid.price(row, column))))
  }
}

// Tries the start `floors[at]`, and then those on each side of its path.
fn Search.split_at(
  edit self,
  course: Course,
  floors: [Choice],
  at: Size,
  left: [Range],
  right: [Range],
) {
  proved require every floor in floors { course.offers(floor) }
  claim identical(@best, old @best) or (@best is some(choice) and course.offers(choice))

  start = floors[at].start
  trail = course.trail(start, between(left, right), @most_wide)
  @offer(course.choice(start, trail.cost))
  @try_between(course, floors[..at], left, trail.lanes)
  @try_between(course, floors[at + 1..], trail.lanes, right)
}

fn between(left: [Range], right: [Range]) -> List<Range> {
  List.filled_by(left.size, row => Range { from: left[row].from, to: right[row].to })
}

// The row and column of a cell that two paths share.
fn meeting(left: [Range], right: [Range]) -> (Size, Size)? {
  for row, lane in left {
    column = max(lane.from, right[row].from)
    if column < min(lane.to, right[row].to) { return (row, column) }
  }

  none
}
