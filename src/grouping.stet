// Sorts routes into groups around representatives. A route is named by its index in the list.
import ./bounds
import ./geometry { Square }
import ./matching { Match, Rules, distance }
import ./route { Route }

// Another route, and how it matches this one. The other route is the first of the two.
pub data Neighbor { index: Size, found: Match }

pub spec fn Neighbor.is_measured(self, routes: [Route], route: Route, rules: Rules) -> Bool {
  @index < routes.size
    and @found.square == distance(routes[@index], route, rules)
    and @found.is_reached(routes[@index], route, rules)
}

// Whether the route at `index` is farther from `route`, or is as far and no earlier in the file.
pub spec fn Neighbor.beats(self, index: Size, routes: [Route], route: Route, rules: Rules) -> Bool {
  require index < routes.size

  square = distance(routes[index], route, rules)
  square > @found.square or (square == @found.square and index >= @index)
}

pub spec fn is_in_file_order(indexes: [Size], count: Int) -> Bool {
  every later, index in indexes {
    index < count and every earlier in 0..later { indexes[earlier] < index }
  }
}

// Each route has one of these, so it's in exactly one group.
pub type Role = representative | member(Neighbor)

pub fn group(routes: [Route], rules: Rules, tolerance: Square) -> List<Role> {
  claim result.size == routes.size

  // Every member is within the tolerance of its representative, which is the nearest one.
  claim every index, role in result {
    if role is :member(of) {
      of.is_measured(routes, routes[index], rules)
        and result[of.index] is :representative
        and distance(routes[of.index], routes[index], rules) <= tolerance
        and every other in 0..routes.size {
          result[other] is :member(_) or of.beats(other, routes, routes[index], rules)
        }
    }
  }

  // The same trip never has two representatives.
  claim every later in 0..routes.size {
    every earlier in 0..later {
      if result[earlier] is :representative and result[later] is :representative {
        distance(routes[earlier], routes[later], rules) > tolerance
      }
    }
  }

  // A route is passed over as a representative only if it's near an earlier one.
  claim every index, role in result {
    role is :representative or any earlier in 0..index {
      result[earlier] is :representative
        and distance(routes[earlier], routes[index], rules) <= tolerance
    }
  }

  chosen = representatives(routes, rules, tolerance)
  var roles = List<Role>()
  for index, route in routes {
    invariant roles.size == index
    invariant every at, role in roles { (role is :representative) == chosen.has(at) }
    invariant every at, role in roles {
      if role is :member(of) {
        chosen.has(of.index)
          and of.is_measured(routes, routes[at], rules)
          and of.found.square <= tolerance
          and every other in chosen { of.beats(other, routes, routes[at], rules) }
      }
    }

    if chosen.has(index) {
      roles.push(:representative)
    } else {
      of = nearest(routes, chosen, route, rules, tolerance)

      // It was passed over for being near one, so this can't stop the program.
      prove of is not none
      roles.push(:member(of else never))
    }
  }

  roles
}

// Takes each route in turn that isn't within the tolerance of one that was taken before.
fn representatives(routes: [Route], rules: Rules, tolerance: Square) -> List<Size> {
  claim is_in_file_order(result, routes.size)
  claim every later in result {
    every earlier in result {
      earlier >= later or distance(routes[earlier], routes[later], rules) > tolerance
    }
  }

  claim every index, route in routes {
    result.has(index) or any earlier in result {
      earlier < index and distance(routes[earlier], route, rules) <= tolerance
    }
  }

  var chosen = List<Size>()
  for index, route in routes {
    invariant every earlier in chosen { earlier < index }

    if nearest(routes, chosen, route, rules, tolerance) is none { chosen.push(index) }
  }

  chosen
}

// The closest of the candidates that are within the limit. A tie goes to the first.
fn nearest(
  routes: [Route],
  candidates: [Size],
  route: Route,
  rules: Rules,
  limit: Square,
) -> Neighbor? {
  proved require is_in_file_order(candidates, routes.size)
  claim if result is some(best) {
    candidates.has(best.index)
      and best.is_measured(routes, route, rules)
      and best.found.square <= limit
      and every index in candidates { best.beats(index, routes, route, rules) }
  } else {
    every index in candidates { distance(routes[index], route, rules) > limit }
  }

  var best: Neighbor? = none
  for index in candidates {
    to_beat = best?.found.square else limit + 1
    if to_beat == 0 { break }
    if matching.within(routes[index], route, rules, to_beat - 1) is some(found) {
      best = Neighbor { index, found }
    }
  }

  best
}

// The closest of the candidates, however far away they are.
pub fn closest(routes: [Route], candidates: [Size], route: Route, rules: Rules) -> Neighbor? {
  proved require is_in_file_order(candidates, routes.size)
  claim (result is none) == candidates.is_empty()
  claim if result is some(best) {
    candidates.has(best.index)
      and best.is_measured(routes, route, rules)
      and every index in candidates { best.beats(index, routes, route, rules) }
  }

  // The distance to a good guess lets the bounds rule out most of the others.
  guess = try candidates.min_by(index => bounds.lower_bound(routes[index], route, rules))
  nearest(routes, candidates, route, rules, matching.measure(routes[guess], route, rules).square)
}

pub data Member { index: Size, found: Match }

// The routes that joined a representative, in the file's order.
pub fn members(roles: [Role], representative: Size) -> List<Member> {
  claim every member in result {
    member.index < roles.size
      and roles[member.index] == :member(Neighbor { index: representative, found: member.found })
  }

  claim every index, role in roles {
    result.count(member => member.index == index)
      == if role is :member(of) and of.index == representative { 1 } else { 0 }
  }

  var found = List<Member>()
  for index, role in roles {
    if role is :member(of) and of.index == representative {
      found.push(Member { index, found: of.found })
    }
  }

  found
}
