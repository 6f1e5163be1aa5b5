// Pairs up the points of two routes whose distance is known.
import ./frechet
import ./geometry { Square, squared_gap }
import ./matching { Alignment, Match, Rules }
import ./pairing { Cost, Pair }
import ./route { Route }

// The pairs count steps of the two walks that `alignment` gives.
pub data Comparison { square: Square, alignment: Alignment, pairs: List<Pair> }

pub spec fn Comparison.is_right(self, first: Route, second: Route) -> Bool {
  @alignment.suits(first, second)
    and pairing.is_pairing(@pairs, first.points.size, second.points.size)
    and pairing.fits(
      @pairs,
      first.walked(@alignment.first),
      second.walked(@alignment.second),
      @square,
    )
}

// One long detour can make many alignments tie for the distance, even those that go the wrong way
// round. So this tries the likely ones beside the one that was found, and keeps the tidiest.
pub fn compare(
  first: Route,
  second: Route,
  rules: Rules,
  found: Match,
  tolerance: Square,
) -> Comparison {
  proved require found.is_reached(first, second)
  claim result.square == found.square and result.is_right(first, second)

  var alignments = likely_alignments(first, second, rules, tolerance)
  alignments.push_unique(found.alignment)

  var best: (Comparison, Cost)? = none
  for alignment in alignments {
    invariant if best is some((kept, _)) {
      kept.square == found.square and kept.is_right(first, second)
    }

    (a, b) = (first.walk(alignment.first), second.walk(alignment.second))
    if frechet.distance_within(a, b, found.square) is none { continue }
    paired = pairing.tidiest(a, b, found.square, tolerance)
    if best is some((_, cost)) and not paired.cost.is_below(cost) { continue }
    best = (Comparison { square: found.square, alignment, pairs: paired.pairs }, paired.cost)
  }

  (best else panic("the alignment that was found fits its own leash")).0
}

// In each direction, the closest start on each of a loop's passes by the other route's start.
fn likely_alignments(
  first: Route,
  second: Route,
  rules: Rules,
  tolerance: Square,
) -> List<Alignment> {
  var likely = List<Alignment>()
  for is_reversed in [false, true] {
    if is_reversed and not rules.may_reverse { continue }
    count = rules.starts_to_try(first, second)
    all = List.filled_by(count, start => rules.alignment(second, is_reversed, start))
    gaps = all.map(alignment => start_gap(first, second, alignment))
    near = max(tolerance, gaps.min() else panic("every route has a start"))
    var from = 0
    for pass in gaps.chunks_by(gap => gap <= near) {
      if pass.find_min_by(gap => gap) is some(at) and pass[at] <= near {
        likely.push(all[from + at])
      }

      from += pass.size
    }
  }

  likely
}

fn start_gap(first: Route, second: Route, alignment: Alignment) -> Square {
  squared_gap(first.point_at(alignment.first, 0), second.point_at(alignment.second, 0))
}

// The squared gap of each pair.
pub fn Comparison.gaps(self, first: Route, second: Route) -> List<Square> {
  proved require @is_right(first, second)
  claim result.size == @pairs.size
  claim every at, pair in @pairs {
    result[at] == squared_gap(
      first.walked(@alignment.first)[pair.first],
      second.walked(@alignment.second)[pair.second],
    )
  }

  (a, b) = (first.walk(@alignment.first), second.walk(@alignment.second))
  @pairs.map(pair => squared_gap(a[pair.first], b[pair.second]))
}
