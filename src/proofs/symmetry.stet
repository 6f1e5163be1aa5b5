// The distance doesn't change when both lists are reversed, or both loops start further along.
part of frechet

// Two pairings that meet at a pair make one pairing.
proof fn joins_at(a: [Point], b: [Point], at_a: Int, at_b: Int, i: Int, j: Int) {
  require 0 <= at_a < i <= a.size and 0 <= at_b < j <= b.size
  decreases i + j
  claim leash(a, b, i, j)
    <= max(leash(a, b, at_a + 1, at_b + 1), leash(a[at_a..], b[at_b..], i - at_a, j - at_b))

  if i > at_a + 1 { joins_at(a, b, at_a, at_b, i - 1, j) }
  if j > at_b + 1 { joins_at(a, b, at_a, at_b, i, j - 1) }
  if i > at_a + 1 and j > at_b + 1 { joins_at(a, b, at_a, at_b, i - 1, j - 1) }
}

// A point of `b` that a shortest pairing has beside `a[at]`. The pairing can be cut in two there.
spec fn partner(a: [Point], b: [Point], at: Int, i: Int, j: Int) -> Int {
  require 0 <= at < i <= a.size and 0 < j <= b.size
  decreases i + j
  claim 0 <= result < j
  claim leash(a, b, at + 1, result + 1) <= leash(a, b, i, j)
  claim leash(a[at..], b[result..], i - at, j - result) <= leash(a, b, i, j)

  if i == at + 1 { return j - 1 }
  if leash(a, b, i - 1, j) <= leash(a, b, i, j) { return partner(a, b, at, i - 1, j) }
  if leash(a, b, i, j - 1) <= leash(a, b, i, j) { return partner(a, b, at, i, j - 1) }
  partner(a, b, at, i - 1, j - 1)
}

// The points after the first `i` and `j` make no difference.
proof fn ignores_the_rest(a: [Point], b: [Point], c: [Point], d: [Point], i: Int, j: Int) {
  require 0 <= i <= min(a.size, c.size) and 0 <= j <= min(b.size, d.size)
  require every at in 0..i { a[at] == c[at] }
  require every at in 0..j { b[at] == d[at] }
  decreases i + j
  claim leash(a, b, i, j) == leash(c, d, i, j)

  if i > 0 and j > 0 {
    ignores_the_rest(a, b, c, d, i - 1, j - 1)
    ignores_the_rest(a, b, c, d, i - 1, j)
    ignores_the_rest(a, b, c, d, i, j - 1)
  }
}

// A loop's points, from `start` round to there again.
pub spec fn turned(points: [Point], start: Int) -> [Point] {
  require 0 <= start < points.size

  points[start..] + points[1..start + 1]
}

pub spec fn is_closed(points: [Point]) -> Bool {
  points.size > 0 and points[0] == points[points.size - 1]
}

// Wherever one loop starts, the other has a start that needs no longer a leash.
pub spec fn matching_start(a: [Point], b: [Point], start: Int) -> Int {
  opaque

  require is_closed(a) and is_closed(b) and 0 <= start < a.size
  claim 0 <= result < b.size
  claim distance(turned(a, start), turned(b, result)) <= distance(a, b)

  other = partner(a, b, start, a.size, b.size)
  (c, d) = (turned(a, start), turned(b, other))
  (tail_a, tail_b) = (a.size - start, b.size - other)
  proof ignores_the_rest(a[start..], b[other..], c, d, tail_a, tail_b)
  proof ignores_the_rest(a, b, c[tail_a - 1..], d[tail_b - 1..], start + 1, other + 1)
  proof joins_at(c, d, tail_a - 1, tail_b - 1, a.size, b.size)
  other
}

// Walking both lists backward needs no longer a leash.
pub proof fn reversing_both(a: [Point], b: [Point]) {
  require a.size > 0 and b.size > 0
  claim distance(a.reversed(), b.reversed()) <= distance(a, b)

  retraces(a.reversed(), b.reversed(), a, b, a.size, b.size)
}

// The way to a pair, and the way to it from the other end, make a pairing.
proof fn retraces(back_a: [Point], back_b: [Point], a: [Point], b: [Point], i: Int, j: Int) {
  require back_a == a.reversed() and back_b == b.reversed()
  require 0 < i <= a.size and 0 < j <= b.size
  decreases i + j
  claim distance(back_a, back_b)
    <= max(leash(a, b, i, j), leash(back_a, back_b, a.size - i + 1, b.size - j + 1))

  if i > 1 { retraces(back_a, back_b, a, b, i - 1, j) }
  if j > 1 { retraces(back_a, back_b, a, b, i, j - 1) }
  if i > 1 and j > 1 { retraces(back_a, back_b, a, b, i - 1, j - 1) }
}
