// Finds the best place to start a loop. Trying every start would take cubic time, so this halves
// the range of starts, and skips each half that a bound rules out.
import ./frechet
import ./geometry { Point, Square, squared_gap }

pub data Start { index: Size, square: Square }

// The distance between `guide` and the `size` points of `track` from `start` on.
pub spec fn distance_from(guide: [Point], track: [Point], size: Int, start: Int) -> Int {
  require 0 <= start and 0 <= size <= track.size - start

  frechet.distance(guide, track[start..start + size])
}

// Finds the `size` points in a row of `track` that are closest to `guide`, if any are within
// `limit`.
pub fn best(guide: [Point], track: [Point], size: Size, limit: Square) -> Start? {
  require guide.size > 0 and 0 < size <= track.size
  claim if result is some(found) {
    found.index <= track.size - size
      and found.square <= limit
      and found.square == distance_from(guide, track, size, found.index)
  }

  claim every start in 0..track.size - size + 1 {
    distance_from(guide, track, size, start) >= (result?.square else limit + 1)
  }

  best_among(guide, track, size, Block { from: 0, to: track.size - size + 1 }, limit)
}

// The starts `from..to`.
data Block { from: Size, to: Size }

spec fn is_floor(guide: [Point], track: [Point], size: Size, block: Block, floor: Int) -> Bool {
  require block.to <= track.size - size + 1

  every start in block.from..block.to { distance_from(guide, track, size, start) >= floor }
}

fn best_among(guide: [Point], track: [Point], size: Size, block: Block, limit: Square) -> Start? {
  require guide.size > 0 and size > 0 and block.from <= block.to <= track.size - size + 1
  decreases block.to - block.from
  claim if result is some(found) {
    block.from <= found.index < block.to
      and found.square <= limit
      and found.square == distance_from(guide, track, size, found.index)
  }

  claim is_floor(guide, track, size, block, result?.square else limit + 1)

  Block { from, to } = trimmed(guide, track, size, block, limit)
  if from == to { return none }
  if from + 1 == to {
    square = try frechet.distance_within(guide, track[from..from + size], limit)
    return Start { index: from, square }
  }

  middle = from + (to - from) / 2
  (low, high) = (Block { from, to: middle }, Block { from: middle, to })
  low_floor = floor_of(guide, track, size, low, limit)
  high_floor = floor_of(guide, track, size, high, limit)
  (likelier, other) = if low_floor <= high_floor { (low, high) } else { (high, low) }
  if min(low_floor, high_floor) > limit { return none }

  found = best_among(guide, track, size, likelier, limit)
  to_beat = found?.square else limit + 1
  if max(low_floor, high_floor) >= to_beat { return found }
  best_among(guide, track, size, other, to_beat - 1) else found
}

// Drops the starts at each end of a block that are already too far from the guide's start.
fn trimmed(guide: [Point], track: [Point], size: Size, block: Block, limit: Square) -> Block {
  require guide.size > 0 and size > 0 and block.from <= block.to <= track.size - size + 1
  claim block.from <= result.from <= result.to <= block.to
  claim every start in block.from..block.to {
    result.from <= start < result.to or distance_from(guide, track, size, start) > limit
  }

  prove every start in block.from..block.to {
    distance_from(guide, track, size, start) >= squared_gap(guide[0], track[start])
  } by {
    frechet.covers_the_ends(guide, track[start..start + size])
  }

  var from = block.from, to = block.to
  while from < to and squared_gap(guide[0], track[from]) > limit { from += 1 }
  while from < to and squared_gap(guide[0], track[to - 1]) > limit { to -= 1 }
  Block { from, to }
}

fn floor_of(guide: [Point], track: [Point], size: Size, block: Block, limit: Square) -> i128 {
  require size > 0 and block.from < block.to <= track.size - size + 1
  claim result >= 0 and is_floor(guide, track, size, block, result)

  covered = track[block.from..block.to - 1 + size]
  frechet.bound_within(guide, covered, size, limit) else limit + 1
}
