// Finds the stretches of a pairing in which the walkers are too far apart.
import ./geometry { Square }

// The pairs `from..to`.
pub data Stretch { from: Size, to: Size }

// Each longest run of gaps that are over the limit, in order.
pub fn find(gaps: [Square], limit: Square) -> List<Stretch> {
  claim every stretch in result { stretch.from < stretch.to <= gaps.size }
  claim every at in 1..result.size { result[at - 1].to < result[at].from }
  claim every at, gap in gaps { (gap > limit) == is_covered(result, at) }

  var stretches = List<Stretch>(), at = 0
  while at < gaps.size {
    invariant at >= gaps.size or every stretch in stretches { stretch.to < at }
    invariant every k in 0..min(at, gaps.size) { (gaps[k] > limit) == is_covered(stretches, k) }

    to = at + (gaps[at..].find_where(gap => gap <= limit) else gaps.size - at)
    if to > at { stretches.push(Stretch { from: at, to }) }
    at = to + 1
  }

  stretches
}

pub spec fn is_covered(stretches: [Stretch], at: Int) -> Bool {
  any stretch in stretches { stretch.from <= at < stretch.to }
}

expect find([], 4).is_empty()
expect find([0, 4, 4], 4).is_empty()

expect find([5, 4, 9, 9, 0, 5], 4)
  == [Stretch { from: 0, to: 1 }, Stretch { from: 2, to: 4 }, Stretch { from: 5, to: 6 }]
