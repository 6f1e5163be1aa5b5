// A slow and obvious version of the spec, which calls none of the program's functions.
import ./geometry { Point }
import ./length { Length, Step }
import ./matching { Rules }
import ./route { Route }

// On a grid this small, generated routes often tie, touch and repeat points.
pub type Near = Int where -3 <= it <= 3

pub type Stops<most> = List<(Near, Near)> where 1 <= it.size <= most

// Short enough to try every pairing of two.
pub type Sketch = Stops<6>

// Long enough for a search's band to have holes, for its way back to meet dead ends, and for a
// loop's starts to be split several times over.
pub type LongSketch = Stops<24>

// Generated points seldom close a loop by themselves.
pub data TripOf<most> { stops: Stops<most>, is_closed: Bool }

// Short enough to try every pairing of two, from every start.
pub type Trip = TripOf<4>

pub type LongTrip = TripOf<24>

pub fn TripOf.route(self, name: Str = "trip") -> Route {
  var all = drawn(@stops)
  if @is_closed { all.push(all[0]) }
  Route(name, all)
}

pub fn points(coordinates: [(Int, Int)]) -> List<Point> {
  coordinates.map(((x, y)) => Point { x, y })
}

pub fn drawn(stops: [(Near, Near)]) -> List<Point> { stops.map(((x, y)) => Point { x, y }) }

pub fn gap(a: Point, b: Point) -> Int { (a.x - b.x).pow(2) + (a.y - b.y).pow(2) }

// Tries every way for two walkers to get to the end.
pub fn leash(a: [Point], b: [Point]) -> Int {
  var rests = List<Int>()
  if a.size > 1 { rests.push(leash(a[1..], b)) }
  if b.size > 1 { rests.push(leash(a, b[1..])) }
  if a.size > 1 and b.size > 1 { rests.push(leash(a[1..], b[1..])) }
  max(gap(a[0], b[0]), rests.min() else 0)
}

// The fewest pairs wider than `tolerance` in any pairing that fits `limit`.
pub fn fewest_wide_pairs(a: [Point], b: [Point], limit: Int, tolerance: Int) -> Int? {
  if gap(a[0], b[0]) > limit { return none }
  here = if gap(a[0], b[0]) > tolerance { 1 } else { 0 }
  if a.size == 1 and b.size == 1 { return here }
  rests = [(1, 0), (0, 1), (1, 1)]
    .filter(((i, j)) => i < a.size and j < b.size)
    .filter_map(((i, j)) => fewest_wide_pairs(a[i..], b[j..], limit, tolerance))
  here + try rests.min()
}

// The least total gap in any pairing that fits `limit`.
pub fn least_total_gap(a: [Point], b: [Point], limit: Int) -> F64? {
  if gap(a[0], b[0]) > limit { return none }
  here = F64(gap(a[0], b[0])).sqrt()
  if a.size == 1 and b.size == 1 { return here }
  rests = [(1, 0), (0, 1), (1, 1)]
    .filter(((i, j)) => i < a.size and j < b.size)
    .filter_map(((i, j)) => least_total_gap(a[i..], b[j..], limit))
  here + try rests.min_by(rest => rest)
}

// The gap between any two points of the plane, squared.
pub fn square(a: Point, b: Point) -> i128 {
  (across, along) = (i128(a.x) - b.x, i128(a.y) - b.y)
  across * across + along * along
}

// The root of any square in millionths, rounded down. Its bits are found one at a time.
pub fn millionths(square: i128) -> i128 {
  var whole = i128(0), part = i128(0)
  for bit in reverse 0..62 {
    more = whole + (1 << bit)
    if more * more <= square { whole = more }
  }

  left_over = (square - whole * whole) * 1_000_000_000_000
  for bit in reverse 0..20 {
    more = part + (1 << bit)
    if (2_000_000 * whole + more) * more <= left_over { part = more }
  }

  1_000_000 * whole + part
}

// How many pairs are wider than `tolerance`, and the total gap in millionths.
pub fn untidiness(squares: [i128], tolerance: i128) -> (Int, i128) {
  (squares.count(square => square > tolerance), squares.map(square => millionths(square)).sum())
}

// The least untidiness of any pairing that fits `limit`. Two loops' first pair counts once.
pub fn least_untidiness(a: [Point], b: [Point], limit: i128, tolerance: i128) -> (Int, i128)? {
  var least = Map.of_pairs([((-1, -1), (0, i128(0)))])
  for i in 0..a.size {
    for j in 0..b.size {
      ways_here = [(i - 1, j - 1), (i - 1, j), (i, j - 1)].filter_map(from => least.get(from))
      before = ways_here.min() else continue
      is_repeat = (i, j) == (a.size - 1, b.size - 1) and are_loops(a, b)
      here = untidiness(if is_repeat { [] } else { [square(a[i], b[j])] }, tolerance)
      if square(a[i], b[j]) <= limit { least[(i, j)] = (before.0 + here.0, before.1 + here.1) }
    }
  }

  least.get((a.size - 1, b.size - 1))
}

pub fn are_loops(a: [Point], b: [Point]) -> Bool {
  a.size > 1 and b.size > 1 and a.first() == a.last() and b.first() == b.last()
}

// Every order in which the rules let a route be driven.
pub fn drives(route: Route, rules: Rules) -> List<List<Point>> {
  var all: List<List<Point>> = [route.points]
  if rules.may_move_start and route.points.first() == route.points.last() {
    for _ in 2..route.points.size {
      previous = all[all.size - 1]
      all.push(previous[1..] + [previous[1]])
    }
  }

  if rules.may_reverse { all + all.map(drive => drive.reversed()) } else { all }
}

// Unlike the program, this moves the starts of both routes.
pub fn distance(first: Route, second: Route, rules: Rules) -> Int {
  firsts = drives(first, Rules { ..rules, may_reverse: false })
  leashes = firsts.flat_map(a => drives(second, rules).map(b => leash(a, b)))
  leashes.min() else panic("a route can always be driven as it's written")
}

// The fewest wide pairs in any drives of the two. Two loops end on the pair that they began with,
// which counts once.
pub fn fewest_in_any_drive(
  first: Route,
  second: Route,
  rules: Rules,
  limit: Int,
  tolerance: Int,
) -> Int? {
  drives(first, Rules { ..rules, may_reverse: false })
    .flat_map(a => {
      drives(second, rules).filter_map(b => {
        (try fewest_wide_pairs(a, b, limit, tolerance)) - wide_repeats(a, b, tolerance)
      })
    })
    .min()
}

// 1 if the walks are both loops, and the pair that they begin and end with is wide.
pub fn wide_repeats(a: [Point], b: [Point], tolerance: Int) -> Int {
  if are_loops(a, b) and gap(a[0], b[0]) > tolerance { 1 } else { 0 }
}

// For each route, the nearest of those that aren't within the limit of an earlier such one.
pub fn representatives(routes: [Route], rules: Rules, limit: Int) -> List<Int> {
  var chosen = List<Int>()
  for index, route in routes {
    if chosen.all(other => distance(routes[other], route, rules) > limit) { chosen.push(index) }
  }

  routes.map(route => {
    chosen.min_by(other => distance(routes[other], route, rules)) else panic("the first is chosen")
  })
}

// The root of a small square, rounded up to three places.
pub fn root(square: Int) -> Text {
  below = (square * 1_000_000).isqrt()
  thousandths = if below * below == square * 1_000_000 { below } else { below + 1 }
  "{thousandths / 1000}.{(thousandths % 1000).zero_pad(3)}".without_trailing_zeros()
}

type Around = Int where -8 <= it <= 8

pub type Spot = (Around, Around)

// A step, in thousandths.
pub type Stride = Int where 1000 <= it <= 9000

pub fn written(thousandths: Int) -> Text {
  "{thousandths / 1000}.{(thousandths % 1000).zero_pad(3)}"
}

// Only for passing to the program.
pub fn step(thousandths: Int) -> Step {
  Length.read(written(thousandths)) else panic("that's a length")
}

// The points that --step adds to a short leg.
pub fn cuts(from: Point, to: Point, thousandths: Int) -> List<Point> {
  var parts = 1
  while gap(from, to) * 1_000_000 > (parts * thousandths).pow(2) { parts += 1 }
  List.filled_by(parts - 1, at => Point {
    x: nearest(from.x, to.x, at + 1, parts),
    y: nearest(from.y, to.y, at + 1, parts),
  })
}

// Tries every whole number between the two, from the largest down so that a half goes up.
fn nearest(from: Int, to: Int, part: Int, parts: Int) -> Int {
  wholes = List.filled_by((to - from).abs() + 1, below => max(from, to) - below)
  wholes.min_by(whole => (whole * parts - from * (parts - part) - to * part).abs())
    else panic("there's at least one")
}

// A short route's points under --step, each with its name.
pub fn filled(recorded: [Point], thousandths: Int) -> List<(Text, Point)> {
  var all = List<(Text, Point)>()
  for at, point in recorded {
    all.push(("{at + 1}", point))
    added = cuts(point, recorded.get(at + 1) else break, thousandths)
    for before, cut in added { all.push(("{at + 1}+{before + 1}/{added.size + 1}", cut)) }
  }

  all
}

// A distance for --spike, in halves, so that gaps on the small grid are often exactly that long.
pub type Reach = Int where 0 <= it <= 12

// Each spike of a short route: its number, and where it goes.
pub fn spikes(recorded: [Point], halves: Int) -> List<(Int, Point)> {
  is_loop = recorded.size > 1 and recorded.first() == recorded.last()
  stops = if is_loop { recorded[..recorded.size - 1] } else { recorded }
  if stops.size == 2 { return [] }
  var all = List<(Int, Point)>()
  for at, point in stops {
    (earlier, later) = (at - 1, at + 1)
    before = stops.get(if is_loop { earlier.floor_mod(stops.size) } else { earlier }) else continue
    after = stops.get(if is_loop { later % stops.size } else { later }) else continue
    is_within = [gap(point, before), gap(point, after), gap(before, after)].map(
      square => 4 * square <= halves * halves
    )
    if is_within != [false, false, true] { continue }
    halfway = Point { x: nearest(before.x, after.x, 1, 2), y: nearest(before.y, after.y, 1, 2) }
    all.push((at + 1, halfway))
  }

  all
}

// A short route's points once its spikes are moved.
pub fn corrected(recorded: [Point], halves: Int) -> List<Point> {
  var all = copy recorded
  for (number, to) in spikes(recorded, halves) { all[number - 1] = to }
  if recorded.first() == recorded.last() { all[all.size - 1] = all[0] }
  all
}
