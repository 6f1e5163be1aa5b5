// Facts about the table of leashes.
part of frechet

// Cells that can only be reached from cells over the limit are over it too.
pub proof fn stays_too_long(
  a: [Point],
  b: [Point],
  slack: Size,
  i: Int,
  from: Int,
  to: Int,
  limit: Square,
) {
  require 0 <= i < a.size and 0 <= from <= to <= b.size + 1
  require from == to or from == 0 or loose(a, b, slack, i + 1, from - 1) > limit
  require from == to or every j in max(from - 1, 0)..to { loose(a, b, slack, i, j) > limit }
  decreases to - from
  claim every j in from..to { loose(a, b, slack, i + 1, j) > limit }

  if from < to { stays_too_long(a, b, slack, i, from + 1, to, limit) }
}

// Once a whole row is over the limit, so is the last one.
pub proof fn never_recovers(a: [Point], b: [Point], slack: Size, i: Int, limit: Square) {
  require 0 <= i <= a.size and every j in 0..b.size + 1 { loose(a, b, slack, i, j) > limit }
  decreases a.size - i
  claim every j in 0..b.size + 1 { loose(a, b, slack, a.size, j) > limit }

  if i < a.size { never_recovers(a, b, slack, i + 1, limit) }
}

// Letting the walk of `b` start later never needs a longer leash.
pub proof fn slack_only_helps(a: [Point], b: [Point], size: Size, start: Int, i: Int, j: Int) {
  require b.size <= 1 << 48 and 0 <= start <= b.size - size
  require 0 <= i <= a.size and 0 <= j <= size
  decreases i + j
  claim loose(a, b, b.size - size, i, start + j) <= leash(a, b[start..start + size], i, j)

  if i > 0 and j > 0 {
    slack_only_helps(a, b, size, start, i - 1, j - 1)
    slack_only_helps(a, b, size, start, i - 1, j)
    slack_only_helps(a, b, size, start, i, j - 1)
  }
}

// It doesn't matter which list comes first.
pub proof fn is_symmetric(a: [Point], b: [Point], i: Int, j: Int) {
  require 0 <= i <= a.size and 0 <= j <= b.size
  decreases i + j
  claim leash(a, b, i, j) == leash(b, a, j, i)

  if i > 0 and j > 0 {
    is_symmetric(a, b, i - 1, j - 1)
    is_symmetric(a, b, i - 1, j)
    is_symmetric(a, b, i, j - 1)
  }
}

pub proof fn is_zero_to_itself(a: [Point], i: Int) {
  require 0 <= i <= a.size
  claim leash(a, a, i, i) == 0
}

// The first points are always paired, and so are the last.
pub proof fn covers_the_ends(a: [Point], b: [Point]) {
  require a.size > 0 and b.size > 0
  claim squared_gap(a[0], b[0]) <= distance(a, b)
  claim squared_gap(a[a.size - 1], b[b.size - 1]) <= distance(a, b)

  covers_the_start(a, b, a.size, b.size)
}

proof fn covers_the_start(a: [Point], b: [Point], i: Int, j: Int) {
  require 0 < i <= a.size and 0 < j <= b.size
  decreases i + j
  claim squared_gap(a[0], b[0]) <= leash(a, b, i, j)

  if i > 1 { covers_the_start(a, b, i - 1, j) }
  if j > 1 { covers_the_start(a, b, i, j - 1) }
  if i > 1 and j > 1 { covers_the_start(a, b, i - 1, j - 1) }
}

// Each point of `a` is within the leash of some point of `b`.
pub proof fn has_a_partner(a: [Point], b: [Point], i: Int, j: Int, at: Int) {
  require 0 <= at < i <= a.size and 0 < j <= b.size
  decreases i + j
  claim any partner in b { squared_gap(a[at], partner) <= leash(a, b, i, j) }

  if at < i - 1 {
    has_a_partner(a, b, i - 1, j, at)
    if j > 1 {
      has_a_partner(a, b, i, j - 1, at)
      has_a_partner(a, b, i - 1, j - 1, at)
    }
  }
}
