// Words the results for the terminal.
import unicode
import ./comparison { Comparison }
import ./geometry { squared_gap }
import ./grouping
import ./length { Length }
import ./matching { Match, Rules }
import ./route { Route, Way }

pub fn on_two(first: Route, second: Route, rules: Rules, within: Length?) -> Text {
  found = matching.measure(first, second, rules)
  compared = comparison.compare(first, second, rules, found, within?.limit() else found.square)
  var text = "{summary(first, second, compared)}\n"
  if within is some(length) {
    verdict = if found.square <= length.limit() { "The same trip" } else { "Not the same trip" }
    text += "{verdict} within {length}.\n"
  }

  "{text}\n{pair_table(first, second, compared)}"
}

pub data Settings { rules: Rules, within: Length, shows_pairs: Bool }

pub fn on_groups(routes: [Route], settings: Settings) -> Text {
  roles = grouping.group(routes, settings.rules, settings.within.limit())
  var body = "", group_count = 0
  for index, route in routes {
    if roles[index] is :member(_) { continue }
    members = grouping.members(roles, index)
    group_count += 1
    body += "\nGroup {group_count}: {(members.size + 1).with_noun("route", "routes")} around {route.name}\n"
    for member in members {
      body += entry(route, routes[member.index], member.found, settings)
    }
  }

  routes_read = routes.size.with_noun("route", "routes")
  "{routes_read} within {settings.within}: {group_count.with_noun("group", "groups")}\n{body}"
}

// What's said of one route, beside its representative.
fn entry(first: Route, second: Route, found: Match, settings: Settings) -> Text {
  proved require found.is_reached(first, second)

  compared = comparison.compare(first, second, settings.rules, found, settings.within.limit())
  var text = "  {summary(first, second, compared)}\n"
  if settings.shows_pairs { text += indented(pair_table(first, second, compared)) }
  text
}

fn indented(text: Str) -> Text { text.lines().map(line => "    {line}\n").join("") }

fn summary(first: Route, second: Route, compared: Comparison) -> Text {
  square = compared.square
  (first_way, second_way) = (compared.alignment.first, compared.alignment.second)
  var text = "{second.name}: {Length.root_of(square)} (squared {square}) from {first.name}"
  if second_way.is_reversed { text += ", reversed" }
  if second_way.start > 0 {
    text += ", starting at its point {number(second, second_way, 0)}"
  }

  if first_way.start > 0 {
    text += ", starting at point {number(first, first_way, 0)} of {first.name}"
  }

  text
}

fn pair_table(first: Route, second: Route, compared: Comparison) -> Text {
  (first_way, second_way) = (compared.alignment.first, compared.alignment.second)
  var rows: List<List<Text>> = [[first.name, second.name, "gap"]]
  for pair in compared.pairs {
    gap = squared_gap(
      first.point_at(first_way, pair.first),
      second.point_at(second_way, pair.second),
    )
    rows.push([
      point(first, first_way, pair.first),
      point(second, second_way, pair.second),
      "{Length.root_of(gap)}",
    ])
  }

  unicode.format_table(rows, [])
}

fn point(route: Route, way: Way, step: Size) -> Text {
  place = route.point_at(way, step)
  "{number(route, way, step)} ({place.x},{place.y})"
}

// People count a route's points from 1, in the order that the file has them.
fn number(route: Route, way: Way, step: Size) -> Int { route.index_at(way, step) + 1 }
