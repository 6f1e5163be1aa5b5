// Words the results for the terminal.
import unicode
import ./comparison { Comparison }
import ./geometry { squared_gap }
import ./length { Length }
import ./matching { Rules }
import ./route { Route, Way }

pub fn on_two(first: Route, second: Route, rules: Rules, within: Length?) -> Text {
  found = matching.measure(first, second, rules)
  compared = comparison.compare(first, second, rules, found, within?.limit() else found.square)
  var text = "{summary(first, second, compared)}\n"
  if within is some(length) {
    verdict = if found.square <= length.limit() { "The same trip" } else { "Not the same trip" }
    text += "{verdict} within {length}.\n"
  }

  "{text}\n{pair_table(first, second, compared)}"
}

fn summary(first: Route, second: Route, compared: Comparison) -> Text {
  square = compared.square
  (first_way, second_way) = (compared.alignment.first, compared.alignment.second)
  var text = "{second.name}: {Length.root_of(square)} (squared {square}) from {first.name}"
  if second_way.is_reversed { text += ", reversed" }
  if second_way.start > 0 {
    text += ", starting at its point {number(second, second_way, 0)}"
  }

  if first_way.start > 0 {
    text += ", starting at point {number(first, first_way, 0)} of {first.name}"
  }

  text
}

fn pair_table(first: Route, second: Route, compared: Comparison) -> Text {
  (first_way, second_way) = (compared.alignment.first, compared.alignment.second)
  var rows: List<List<Text>> = [[first.name, second.name, "gap"]]
  for pair in compared.pairs {
    gap = squared_gap(
      first.point_at(first_way, pair.first),
      second.point_at(second_way, pair.second),
    )
    rows.push([
      point(first, first_way, pair.first),
      point(second, second_way, pair.second),
      "{Length.root_of(gap)}",
    ])
  }

  unicode.format_table(rows, [])
}

fn point(route: Route, way: Way, step: Size) -> Text {
  place = route.point_at(way, step)
  "{number(route, way, step)} ({place.x},{place.y})"
}

// People count a route's points from 1, in the order that the file has them.
fn number(route: Route, way: Way, step: Size) -> Int { route.index_at(way, step) + 1 }
