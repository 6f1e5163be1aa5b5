// Words the results for the terminal.
import unicode
import ./comparison { Comparison }
import ./departures
import ./geometry { Point, Square, max_square }
import ./length { Length }
import ./links
import ./listing { Listing }
import ./matching { Match, Rules }
import ./paired { Paired }
import ./route { Route }
import ./span { Span }
import ./spikes { Spike }

pub fn on_two(first: Route, second: Route, rules: Rules, tolerance: Length?) -> Text {
  found = matching.measure(first, second, rules)
  compared = comparison.compare(first, second, rules, found, tolerance?.limit())
  var text = "{summary(first, second, compared)}\n"
  if tolerance is some(length) {
    verdict = if found.square <= compared.tolerance { "The same trip" } else { "Not the same trip" }
    text += "{verdict} within {length}.\n"
    text += indented(departure_lines(first, second, compared))
  }

  "{text}\n{pair_table(first, second, compared.printed_pairing(first, second))}"
}

// `tolerance` is the distance that --within chose. Other modules hold it as a square.
pub data Settings { rules: Rules, tolerance: Length, shows_pairs: Bool }

pub fn on_groups(routes: [Route], settings: Settings) -> Text {
  Listing { groups, outliers } = listing.of(routes, settings.rules, settings.tolerance.limit())
  trips = groups.size.with_noun("group", "groups")
  alone = outliers.size.with_noun("outlier", "outliers")
  all = routes.size.with_noun("route", "routes")
  var text = "{all} within {settings.tolerance}: {trips}, {alone}\n"
  for at, group in groups {
    representative = routes[group.representative]
    text += "\nGroup {at + 1}: {group.members.size + 1} routes around {representative.name}\n"
    for member in group.members {
      text += indented(entry(representative, routes[member.index], member.found, settings))
    }
  }

  if not outliers.is_empty() { text += "\nOutliers\n" }
  for outlier in outliers {
    route = routes[outlier.index]
    text += indented(match outlier.nearest {
      some(nearest) => entry(routes[nearest.index], route, nearest.found, settings)
      none => "{route.name}: there's no other route"
    })
  }

  text
}

// The end of either report.
pub fn on_spikes(moved: [Spike]) -> Text {
  if moved.is_empty() { return "" }
  var text = "\nSpikes\n"
  for spike in moved {
    (from, to) = (coordinates(spike.from), coordinates(spike.to))
    text += "  {spike.name}: point {spike.index + 1} moved from {from} to {to}\n"
  }

  text
}

// What's said of the second route, beside the first.
fn entry(first: Route, second: Route, found: Match, settings: Settings) -> Text {
  proved require found.is_reached(first, second, settings.rules)

  compared = comparison.compare(first, second, settings.rules, found, settings.tolerance.limit())
  var details = departure_lines(first, second, compared)
  if settings.shows_pairs {
    details += pair_table(first, second, compared.printed_pairing(first, second))
  }

  "{summary(first, second, compared)}\n{indented(details)}"
}

fn indented(text: Str) -> Text { text.lines().map(line => "  {line}\n").join("") }

fn summary(first: Route, second: Route, compared: Comparison) -> Text {
  square = compared.on_leash.square
  (first_way, second_way) = (compared.on_leash.alignment.first, compared.on_leash.alignment.second)
  var text = "{second.name}: {Length.root_of(square)} (squared {square}) from {first.name}"
  if second_way.is_reversed { text += ", reversed" }
  if second_way.start > 0 {
    text += ", starting at its point {label(second, second.index_at(second_way, 0))}"
  }

  if first_way.start > 0 {
    text += ", starting at point {label(first, first.index_at(first_way, 0))} of {first.name}"
  }

  text
}

fn departure_lines(first: Route, second: Route, compared: Comparison) -> Text {
  proved require if compared.off_leash is some(paired) { paired.fits(first, second, max_square) }

  paired = compared.off_leash else return ""
  var text = ""
  for departure in departures.of(paired, first, second, compared.tolerance) {
    (own, beside) = (named(second, departure.own), named(first, departure.beside))
    text += "departs at {own}, beside {beside} of {first.name}\n"

    widest = departure.widest
    (own_point, partner) = (point(second, widest.second), point(first, widest.first))
    text += "  widest gap {Length.root_of(widest.square)}, from {own_point} to {partner}\n"
  }

  text
}

fn named(route: Route, points: Span) -> Text {
  match points {
    :one(index) => "point {label(route, index)}"
    :between(from, to) => "points {label(route, from)} to {label(route, to)}"
    :all => "every point"
  }
}

fn pair_table(first: Route, second: Route, paired: Paired) -> Text {
  proved require paired.fits(first, second, max_square)

  var rows: List<List<Text>> = [[first.name, second.name, "gap"]]
  for link in links.of(paired, first, second) {
    rows.push([
      point(first, link.first),
      point(second, link.second),
      "{Length.root_of(link.square)}",
    ])
  }

  unicode.format_table(rows, [])
}

fn point(route: Route, index: Size) -> Text {
  "{label(route, index)} {coordinates(route.points[index])}"
}

fn coordinates(place: Point) -> Text { "({place.x},{place.y})" }

// People count a route's recorded points from 1, in the order that the file has them.
fn label(route: Route, index: Size) -> Text {
  match route.origin(index) {
    :recorded(at) => "{at + 1}"
    :added(after, part, parts) => "{after + 1}+{part}/{parts}"
  }
}
