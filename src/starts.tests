import ./model { Near }

type Longer = List<(Near, Near)> where 1 <= it.size <= 24

test "finds what trying every start would" (first: Longer, second: Longer, drawn_limit: u8) {
  (guide, once) = (first.map(((x, y)) => Point { x, y }), second.map(((x, y)) => Point { x, y }))
  (track, size, limit) = (once + once, once.size + 1, drawn_limit % 80)
  squares = List.filled_by(once.size, start => {
    frechet.distance_within(guide, track[start..start + size], limit)
  })

  expect best(guide, track, size, limit)?.square == squares.filter_map(square => square).min()
}
