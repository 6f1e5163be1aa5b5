// Finds the stretches of a pairing in which the walkers are too far apart.
import ./geometry { Square, max_square }
import ./links { Link }
import ./matching { Rules }
import ./paired { Paired }
import ./pairing
import ./range { Range }
import ./route { Route }
import ./span { Span }

// A stretch of pairs, with its points of the second route and, beside those, of the first.
pub data Departure { stretch: Range, own: Span, beside: Span, widest: Link }

// It names exactly the points of its stretch, and one of its widest links.
pub spec fn Departure.describes(self, all: [Link], first: Route, second: Route) -> Bool {
  (from, to) = (@stretch.from, @stretch.to)
  to <= all.size
    and (every index in 0..second.stop_count() {
      @own.has(index) == any at in from..to { all[at].second == index }
    })
    and (every index in 0..first.stop_count() {
      @beside.has(index) == any at in from..to { all[at].first == index }
    })
    and (any at in from..to { all[at] == @widest })
    and every at in from..to { all[at].square <= @widest.square }
}

pub fn of(paired: Paired, first: Route, second: Route, tolerance: Square) -> List<Departure> {
  proved require paired.fits(first, second, max_square)
  spec linked = links.of(paired, first, second)
  claim every departure in result { departure.describes(linked, first, second) }

  // The stretches are the longest runs of links that are too wide, in order.
  claim every at in 1..result.size { result[at - 1].stretch.to < result[at].stretch.from }
  claim every at, link in linked {
    (link.square > tolerance)
      == any departure in result { departure.stretch.from <= at < departure.stretch.to }
  }

  all = links.of(paired, first, second)
  stretches = find(all.map(link => link.square), tolerance)
  found = stretches.map(stretch => describe(stretch, paired, all, first, second))

  // This step shortens the search for the proof.
  prove every at, stretch in stretches { found[at].stretch == stretch }
  found
}

// If two routes aren't the same trip, the report always has somewhere to point to.
pub proof fn are_never_missing(
  paired: Paired,
  first: Route,
  second: Route,
  rules: Rules,
  tolerance: Square,
) {
  require paired.fits(first, second, max_square) and paired.alignment.suits(first, second, rules)
  require matching.distance(first, second, rules) > tolerance
  claim of(paired, first, second, tolerance).size > 0

  links.some_link_is_wide(paired, first, second, rules, tolerance)
}

fn describe(stretch: Range, paired: Paired, all: [Link], first: Route, second: Route) -> Departure {
  proved require paired.fits(first, second, max_square) and all == links.of(paired, first, second)
  proved require stretch.from < stretch.to <= all.size
  claim result.stretch == stretch and result.describes(all, first, second)

  (from, to) = (paired.pairs[stretch.from], paired.pairs[stretch.to - 1])
  proof pairing.passes_every_point(paired.pairs, stretch.from, stretch.to - 1)
  widest =
    all[stretch.from..stretch.to].max_by(link => link.square) else panic("a stretch has a pair")
  Departure {
    stretch,
    own: span.of(second, paired.alignment.second, from.second, to.second),
    beside: span.of(first, paired.alignment.first, from.first, to.first),
    widest,
  }
}

// Each longest run of gaps that are over the tolerance, in order.
fn find(gaps: [Square], tolerance: Square) -> List<Range> {
  claim every stretch in result { stretch.from < stretch.to <= gaps.size }
  claim every at in 1..result.size { result[at - 1].to < result[at].from }
  claim every at, gap in gaps { (gap > tolerance) == is_covered(result, at) }

  var stretches = List<Range>(), at = 0
  while at < gaps.size {
    invariant at >= gaps.size or every stretch in stretches { stretch.to < at }
    invariant every k in 0..min(at, gaps.size) { (gaps[k] > tolerance) == is_covered(stretches, k) }

    to = at + (gaps[at..].find_where(gap => gap <= tolerance) else gaps.size - at)
    if to > at { stretches.push(Range { from: at, to }) }
    at = to + 1
  }

  stretches
}

spec fn is_covered(stretches: [Range], at: Int) -> Bool {
  any stretch in stretches { stretch.from <= at < stretch.to }
}

expect find([], 4).is_empty()
expect find([0, 4, 4], 4).is_empty()

expect find([5, 4, 9, 9, 0, 5], 4)
  == [Range { from: 0, to: 1 }, Range { from: 2, to: 4 }, Range { from: 5, to: 6 }]
