// Pairs up the points of two routes whose distance is known.
import ./geometry { Square, max_square, squared_gap }
import ./matching { Alignment, Match, Rules }
import ./pairing { Cost, Limits, Pair }
import ./route { Route }

part proofs/comparison

// A pairing of two routes. Its pairs count steps of the two walks that `alignment` gives.
pub data Paired { alignment: Alignment, pairs: List<Pair>, cost: Cost }

pub spec fn Paired.fits(self, first: Route, second: Route, leash: Int) -> Bool {
  @alignment.is_in_range(first, second)
    and pairing.is_pairing(@pairs, first.points.size, second.points.size)
    and pairing.fits(
      @pairs,
      first.walked(@alignment.first),
      second.walked(@alignment.second),
      leash,
    )
}

pub data Comparison {
  square: Square,
  on_leash: Paired,  // fits the shortest leash

  // Stays within the tolerance the most, on any leash. The shortest one would blur a detour, by
  // dragging the other walker to wherever it's nearest the detour's far end. It's none if the
  // routes never part.
  off_leash: Paired?,
}

pub fn compare(
  first: Route,
  second: Route,
  rules: Rules,
  found: Match,
  tolerance: Square,
) -> Comparison {
  proved require found.is_reached(first, second, rules)
  claim result.square == found.square and result.on_leash.fits(first, second, found.square)
  claim result.on_leash.alignment.suits(first, second, rules)
  claim (result.off_leash is none) == (found.square <= tolerance)
  claim if result.off_leash is some(paired) {
    paired.fits(first, second, max_square) and paired.alignment.suits(first, second, rules)
  }

  var alignments = alignments_to_try(first, second, rules, found.alignment, tolerance)
  square = found.square
  tight = Limits { leash: square, tolerance }
  proof match_keeps_its_leash(first, second, rules, found, tight)
  on_leash = surely_tidiest(first, second, alignments, tight)
  if square <= tolerance { return Comparison { square, on_leash, off_leash: none } }

  loose = Limits { leash: max_square, tolerance, most_wide: on_leash.cost.wide_pairs }
  proof longer_leash_loses_nothing(first, second, on_leash, tight, loose)
  off_leash = surely_tidiest(first, second, alignments, loose)
  is_reversed = off_leash.alignment.second.is_reversed
  if on_leash.alignment.second.is_reversed == is_reversed {
    return Comparison { square, on_leash, off_leash }
  }

  // If both directions fit the leash, the detours tell which was driven.
  alignments.retain(alignment => alignment.second.is_reversed == is_reversed)
  Comparison {
    square,
    on_leash: tidiest(first, second, alignments, tight) else on_leash,
    off_leash,
  }
}

// One long detour can make many alignments tie for the distance, even those that go the wrong way
// round, so the one that was found may not be the one that was driven.
fn alignments_to_try(
  first: Route,
  second: Route,
  rules: Rules,
  found: Alignment,
  tolerance: Square,
) -> List<Alignment> {
  proved require found.suits(first, second, rules)
  claim result.has(found) and every alignment in result { alignment.suits(first, second, rules) }

  var alignments = likely_alignments(first, second, rules, tolerance)
  alignments.push_unique(found)
  alignments.sort_by(alignment => alignment.second.is_reversed)  // A tie goes to the forward one.
  alignments
}

// Like `tidiest`, where one of the alignments is known to have a pairing.
fn surely_tidiest(first: Route, second: Route, alignments: [Alignment], limits: Limits) -> Paired {
  proved require every alignment in alignments { alignment.is_in_range(first, second) }
  proved require any alignment in alignments { can_keep(alignment, first, second, limits) }
  claim alignments.has(result.alignment) and result.is_counted(first, second, limits)

  best = tidiest(first, second, alignments, limits)
  prove best is not none  // So this can't stop the program.
  best else never
}

// The tidiest pairing that's within the limits, in any of the alignments. A tie goes to the first.
fn tidiest(first: Route, second: Route, alignments: [Alignment], limits: Limits) -> Paired? {
  proved require every alignment in alignments { alignment.is_in_range(first, second) }
  claim if result is some(paired) {
    alignments.has(paired.alignment) and paired.is_counted(first, second, limits)
  } else {
    every alignment in alignments { not can_keep(alignment, first, second, limits) }
  }

  var best: Paired? = none
  for alignment in alignments {
    (a, b) = (first.walk(alignment.first), second.walk(alignment.second))
    most_wide = best?.cost.wide_pairs else limits.most_wide
    found = pairing.tidiest(a, b, Limits { ..limits, most_wide }) else continue
    if best is some(kept) and not found.is_tidier_than(kept.cost) { continue }
    best = Paired { alignment, pairs: found.pairs, cost: found.cost }
  }

  best
}

// In each direction, the closest start on each of a loop's passes by the other route's start.
fn likely_alignments(
  first: Route,
  second: Route,
  rules: Rules,
  tolerance: Square,
) -> List<Alignment> {
  claim every alignment in result { alignment.suits(first, second, rules) }

  // If either route is the same both ways, so are the pairings, though not the likely starts.
  tries_reversed = rules.may_reverse
    and not first.is_same_both_ways(rules.start_count(first))
    and not second.is_same_both_ways(rules.start_count(second))

  var likely = List<Alignment>()
  for is_reversed in [false, true] {
    if is_reversed and not tries_reversed { continue }
    count = rules.starts_to_try(first, second)
    all = List.filled_by(count, start => rules.alignment(second, is_reversed, start))
    gaps = all.map(alignment => start_gap(first, second, alignment))
    near = max(tolerance, gaps.min() else panic("every route has a start"))
    var from = 0
    for pass in gaps.chunks_by(gap => gap <= near) {
      if pass.find_min_by(gap => gap) is some(at) and pass[at] <= near {
        likely.push(all[from + at])
      }

      from += pass.size
    }
  }

  likely
}

fn start_gap(first: Route, second: Route, alignment: Alignment) -> Square {
  squared_gap(first.point_at(alignment.first, 0), second.point_at(alignment.second, 0))
}
