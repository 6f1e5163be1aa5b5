// What follows from the definitions of a pairing and of the distance.
part of pairing

// No pairing fits a leash that's shorter than the distance.
pub proof fn no_leash_is_shorter(a: [Point], b: [Point], pairs: [Pair], limit: Int) {
  require is_pairing(pairs, a.size, b.size) and fits(pairs, a, b, limit)
  claim frechet.distance(a, b) <= limit

  prove every at in 0..pairs.size {
    frechet.leash(a, b, pairs[at].first + 1, pairs[at].second + 1) <= limit
  }
}

// A pairing that fits the shortest leash for the first `i` points of `a` and the first `j` of `b`.
spec fn witness(a: [Point], b: [Point], i: Size, j: Size) -> [Pair] {
  require 0 < i <= a.size and 0 < j <= b.size
  decreases i + j
  claim is_pairing(result, i, j) and fits(result, a, b, frechet.leash(a, b, i, j))

  last = [Pair { first: i - 1, second: j - 1 }]
  square = frechet.leash(a, b, i, j)
  if i == 1 and j == 1 { return last }
  if frechet.leash(a, b, i - 1, j) <= square { return witness(a, b, i - 1, j) + last }
  if frechet.leash(a, b, i, j - 1) <= square { return witness(a, b, i, j - 1) + last }
  witness(a, b, i - 1, j - 1) + last
}

// Some pairing fits the distance.
pub proof fn the_distance_is_enough(a: List<Point>, b: List<Point>) {
  require 0 < a.size <= 1 << 48 and 0 < b.size <= 1 << 48
  claim is_pairing(witness(a, b, a.size, b.size), a.size, b.size)
  claim fits(witness(a, b, a.size, b.size), a, b, frechet.distance(a, b))
}

// A pairing uses every point, and never steps backward.
pub proof fn uses_every_point_in_order(pairs: [Pair], first_size: Int, second_size: Int) {
  require is_pairing(pairs, first_size, second_size)
  claim every i in 0..first_size {
    any pair in pairs { pair.first == i }
  }

  claim every j in 0..second_size {
    any pair in pairs { pair.second == j }
  }

  claim every later in 0..pairs.size {
    every earlier in 0..later {
      pairs[earlier].first <= pairs[later].first and pairs[earlier].second <= pairs[later].second
    }
  }

  prove every at in 0..pairs.size {
    every i in 0..pairs[at].first + 1 {
      any pair in pairs { pair.first == i }
    }
  }

  prove every at in 0..pairs.size {
    every j in 0..pairs[at].second + 1 {
      any pair in pairs { pair.second == j }
    }
  }
}

// The pairs from one to another have just the points between those two pairs' points.
pub proof fn passes_every_point(pairs: [Pair], from: Int, to: Int) {
  require 0 <= from <= to < pairs.size
    and every at in 1..pairs.size { is_step(pairs[at - 1], pairs[at]) }
  decreases to - from
  claim every at in from..to + 1 {
    pairs[from].first <= pairs[at].first <= pairs[to].first
      and pairs[from].second <= pairs[at].second <= pairs[to].second
  }

  claim every i in pairs[from].first..pairs[to].first + 1 {
    any at in from..to + 1 { pairs[at].first == i }
  }

  claim every j in pairs[from].second..pairs[to].second + 1 {
    any at in from..to + 1 { pairs[at].second == j }
  }

  if from < to { passes_every_point(pairs, from, to - 1) }
}
