import ./model { LongSketch, drawn }

test "finds what trying every start would" (
  first: LongSketch,
  second: LongSketch,
  drawn_limit: u8,
) {
  (guide, once) = (drawn(first), drawn(second))
  (track, size, limit) = (once + once, once.size + 1, drawn_limit % 80)
  squares = List.filled_by(once.size, start => {
    frechet.distance_by_table(guide, track[start..start + size], limit)
  })

  walks = Walks { guide, track, size }
  expect best(walks, limit)?.square == squares.filter_map(square => square).min()
}
