// A spike lands between its neighbors, so it's no farther from either than they are apart.
part of spikes

proof fn lands_near(points: [Point], at: Int, limit: Square) {
  require 0 <= at < points.size
  claim if is_spike(points, at, limit) and neighbors(points, at) is some((before, after)) {
    to = place_of(points, at, limit)
    squared_gap(to, before) <= limit and squared_gap(to, after) <= limit
  }

  if is_spike(points, at, limit) and neighbors(points, at) is some((before, after)) {
    to = place_of(points, at, limit)
    is_nearer(to.x, before.x, after.x)
    is_nearer(to.y, before.y, after.y)
  }
}

proof fn is_nearer(middle: Int, from: Int, to: Int) {
  spec whole = (from - to) * (from - to)

  require min(from, to) <= middle <= max(from, to)

  claim (middle - from) * (middle - from) <= whole and (middle - to) * (middle - to) <= whole
}
