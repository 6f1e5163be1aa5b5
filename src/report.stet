// Words the results for the terminal.
import ./frechet
import ./geometry { Square, max_square }
import ./length { Length }
import ./route { Route }

pub fn comparison(first: Route, second: Route, within: Length?) -> Text {
  square = frechet.distance_within(first.points, second.points, max_square)
    else panic("no two routes are farther apart than the plane is wide")
  var text = "{second.name}: {distance(square)} from {first.name}\n"
  if within is some(length) {
    verdict = if square <= length.limit() { "The same trip" } else { "Not the same trip" }
    text += "{verdict} within {length}.\n"
  }

  text
}

fn distance(square: Square) -> Text { "{Length.root_of(square)} (squared {square})" }
