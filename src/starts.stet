// Finds the best place to start a loop.
import ./frechet
import ./geometry { Point, Square }

pub data Start { index: Size, square: Square }

// The distance between `guide` and the `size` points of `track` from `start` on.
pub spec fn distance_from(guide: [Point], track: [Point], size: Int, start: Int) -> Int {
  require 0 <= start and 0 <= size <= track.size - start

  frechet.distance(guide, track[start..start + size])
}

// Finds the `size` points in a row of `track` that are closest to `guide`, if any are within
// `limit`.
pub fn best(guide: [Point], track: [Point], size: Size, limit: Square) -> Start? {
  require 0 < size <= track.size
  claim if result is some(found) {
    found.index <= track.size - size
      and found.square <= limit
      and found.square == distance_from(guide, track, size, found.index)
  }

  claim every start in 0..track.size - size + 1 {
    distance_from(guide, track, size, start) >= (result?.square else limit + 1)
  }

  var found: Start? = none
  for index in 0..track.size - size + 1 {
    walk = track[index..index + size]
    if frechet.distance_within(guide, walk, found?.square else limit) is some(square) {
      found = Start { index, square }
    }
  }

  found
}
