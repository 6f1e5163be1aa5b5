// Words the results for the terminal.
import unicode
import ./frechet
import ./geometry { Square, max_square, squared_gap }
import ./length { Length }
import ./pairing { Pair }
import ./route { Route }

pub fn comparison(first: Route, second: Route, within: Length?) -> Text {
  square = frechet.distance_within(first.points, second.points, max_square)
    else panic("no two routes are farther apart than the plane is wide")
  var text = "{second.name}: {distance(square)} from {first.name}\n"
  if within is some(length) {
    verdict = if square <= length.limit() { "The same trip" } else { "Not the same trip" }
    text += "{verdict} within {length}.\n"
  }

  pairs = pairing.tidiest(first.points, second.points, square, within?.limit() else square).pairs
  "{text}\n{pair_table(first, second, pairs)}"
}

fn pair_table(first: Route, second: Route, pairs: [Pair]) -> Text {
  var rows: List<List<Text>> = [[first.name, second.name, "gap"]]
  for pair in pairs {
    gap = Length.root_of(squared_gap(first.points[pair.first], second.points[pair.second]))
    rows.push([point(first, pair.first), point(second, pair.second), "{gap}"])
  }

  unicode.format_table(rows, [])
}

// People count points from 1.
fn point(route: Route, index: Size) -> Text {
  "{index + 1} ({route.points[index].x},{route.points[index].y})"
}

fn distance(square: Square) -> Text { "{Length.root_of(square)} (squared {square})" }
