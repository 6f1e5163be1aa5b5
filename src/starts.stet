// Finds the best place to start a loop. Trying every start would take cubic time, so this halves
// the range of starts, and skips each half that a bound rules out.
import ./frechet
import ./geometry { Point, Square, squared_gap }
import ./leash_search
import ./range { Range }

// One route's walk, and the other's from each of its starts. Each of those is `size` points in a
// row of `track`.
pub data Walks { guide: List<Point>, track: List<Point>, size: Size }
  where guide.size > 0 and 0 < size <= track.size

fn Walks.start_count(self) -> Size { @track.size - @size + 1 }

// The distance between the guide and the walk from `start`.
pub spec fn Walks.distance_from(self, start: Int) -> Int {
  require 0 <= start <= @track.size - @size

  frechet.distance(@guide, @track[start..start + @size])
}

// No start in the block is closer than `floor`.
spec fn Walks.has_floor(self, block: Range, floor: Int) -> Bool {
  require block.to <= @track.size - @size + 1

  every start in block.from..block.to { @distance_from(start) >= floor }
}

pub data Start { index: Size, square: Square }

spec fn Start.is_within(self, walks: Walks, limit: Square) -> Bool {
  @index <= walks.track.size - walks.size
    and @square <= limit
    and @square == walks.distance_from(@index)
}

// Finds the start whose walk is closest to the guide, if any is within `limit`.
pub fn best(walks: Walks, limit: Square) -> Start? {
  claim if result is some(found) { found.is_within(walks, limit) }
  claim every start in 0..walks.track.size - walks.size + 1 {
    walks.distance_from(start) >= (result?.square else limit + 1)
  }

  // Loops from one depot usually match best from the first start, which then rules out the rest.
  // The two halves are apart since a bound on all the starts at once could skip nearly the whole
  // loop.
  count = walks.start_count()
  half = (count + 1) / 2
  blocks = [Range.only(0), Range { from: 1, to: half }, Range { from: half, to: count }]
  best_of(walks, blocks, limit)
}

// Searches the blocks in turn, each only for a start that beats the best so far.
fn best_of(walks: Walks, blocks: [Range], limit: Square) -> Start? {
  require every block in blocks { block.from <= block.to <= walks.start_count() }
  claim if result is some(found) { found.is_within(walks, limit) }
  claim every block in blocks { walks.has_floor(block, result?.square else limit + 1) }

  var found: Start? = none
  for block in blocks {
    to_beat = found?.square else limit + 1
    if to_beat == 0 { break }
    found = best_among(walks, block, to_beat - 1) else found
  }

  found
}

fn best_among(walks: Walks, block: Range, limit: Square) -> Start? {
  require block.from <= block.to <= walks.start_count()
  claim if result is some(found) { found.is_within(walks, limit) }
  claim walks.has_floor(block, result?.square else limit + 1)

  Range { from, to } = trimmed(walks, block, limit)
  if from == to { return none }
  covered = walks.track[from..to - 1 + walks.size]
  if from + 1 == to {
    square = try leash_search.distance_within(walks.guide, covered, limit)
    return Start { index: from, square }
  }

  if not leash_search.might_fit(walks.guide, covered, walks.size, limit) { return none }
  middle = Range.only(from + (to - from) / 2)
  blocks = [middle, Range { from, to: middle.from }, Range { from: middle.to, to }]
  best_of(walks, blocks, limit)
}

// Drops the starts at each end of a block that are already too far from the guide's start.
fn trimmed(walks: Walks, block: Range, limit: Square) -> Range {
  require block.from <= block.to <= walks.start_count()
  claim block.from <= result.from <= result.to <= block.to
  claim every start in block.from..block.to {
    result.from <= start < result.to or walks.distance_from(start) > limit
  }

  Walks { guide, track, size } = walks
  prove every start in block.from..block.to {
    walks.distance_from(start) >= squared_gap(guide[0], track[start])
  } by {
    frechet.covers_the_ends(guide, track[start..start + size])
  }

  var from = block.from, to = block.to
  while from < to and squared_gap(guide[0], track[from]) > limit { from += 1 }
  while from < to and squared_gap(guide[0], track[to - 1]) > limit { to -= 1 }
  Range { from, to }
}
