// Finds the best place to start a loop. Trying every start would take cubic time, so this halves
// the range of starts, and skips each half that a bound rules out.
import ./frechet
import ./geometry { Point, Square, squared_gap }
import ./leash_search
import ./range { Range }

pub data Start { index: Size, square: Square }

// The distance between `guide` and the `size` points of `track` from `start` on.
pub spec fn distance_from(guide: [Point], track: [Point], size: Int, start: Int) -> Int {
  require 0 <= start and 0 <= size <= track.size - start

  frechet.distance(guide, track[start..start + size])
}

spec fn Start.is_within(self, guide: [Point], track: [Point], size: Size, limit: Square) -> Bool {
  @index <= track.size - size
    and @square <= limit
    and @square == distance_from(guide, track, size, @index)
}

// Finds the `size` points in a row of `track` that are closest to `guide`, if any are within
// `limit`.
pub fn best(guide: [Point], track: [Point], size: Size, limit: Square) -> Start? {
  require guide.size > 0 and 0 < size <= track.size
  claim if result is some(found) { found.is_within(guide, track, size, limit) }
  claim every start in 0..track.size - size + 1 {
    distance_from(guide, track, size, start) >= (result?.square else limit + 1)
  }

  // Loops from one depot usually match best from the first start, which then rules out the rest.
  // The two halves are apart since a bound on all the starts at once could skip nearly the whole
  // loop.
  count = track.size - size + 1
  half = (count + 1) / 2
  blocks = [Range.only(0), Range { from: 1, to: half }, Range { from: half, to: count }]
  best_of(guide, track, size, blocks, limit)
}

// No start in the block is closer than `floor`.
spec fn is_floor(guide: [Point], track: [Point], size: Size, block: Range, floor: Int) -> Bool {
  require block.to <= track.size - size + 1

  every start in block.from..block.to { distance_from(guide, track, size, start) >= floor }
}

// Searches the blocks in turn, each only for a start that beats the best so far.
fn best_of(guide: [Point], track: [Point], size: Size, blocks: [Range], limit: Square) -> Start? {
  require guide.size > 0 and size > 0
  require every block in blocks { block.from <= block.to <= track.size - size + 1 }
  claim if result is some(found) { found.is_within(guide, track, size, limit) }
  claim every block in blocks {
    is_floor(guide, track, size, block, result?.square else limit + 1)
  }

  var found: Start? = none
  for block in blocks {
    to_beat = found?.square else limit + 1
    if to_beat == 0 { break }
    found = best_among(guide, track, size, block, to_beat - 1) else found
  }

  found
}

fn best_among(guide: [Point], track: [Point], size: Size, block: Range, limit: Square) -> Start? {
  require guide.size > 0 and size > 0 and block.from <= block.to <= track.size - size + 1
  claim if result is some(found) { found.is_within(guide, track, size, limit) }
  claim is_floor(guide, track, size, block, result?.square else limit + 1)

  Range { from, to } = trimmed(guide, track, size, block, limit)
  if from == to { return none }
  covered = track[from..to - 1 + size]
  if from + 1 == to {
    return Start { index: from, square: try leash_search.distance_within(guide, covered, limit) }
  }

  if not leash_search.might_fit(guide, covered, size, limit) { return none }
  middle = Range.only(from + (to - from) / 2)
  blocks = [middle, Range { from, to: middle.from }, Range { from: middle.to, to }]
  best_of(guide, track, size, blocks, limit)
}

// Drops the starts at each end of a block that are already too far from the guide's start.
fn trimmed(guide: [Point], track: [Point], size: Size, block: Range, limit: Square) -> Range {
  require guide.size > 0 and size > 0 and block.from <= block.to <= track.size - size + 1
  claim block.from <= result.from <= result.to <= block.to
  claim every start in block.from..block.to {
    result.from <= start < result.to or distance_from(guide, track, size, start) > limit
  }

  prove every start in block.from..block.to {
    distance_from(guide, track, size, start) >= squared_gap(guide[0], track[start])
  } by {
    frechet.covers_the_ends(guide, track[start..start + size])
  }

  var from = block.from, to = block.to
  while from < to and squared_gap(guide[0], track[from]) > limit { from += 1 }
  while from < to and squared_gap(guide[0], track[to - 1]) > limit { to -= 1 }
  Range { from, to }
}
