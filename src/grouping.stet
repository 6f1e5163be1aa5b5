// Sorts routes into groups around representatives. A route is named by its index in the list.
import ./bounds
import ./geometry { Square }
import ./matching { Match, Rules, distance }
import ./route { Route }

// Another route, and how it matches this one. The other route is the first of the two.
pub data Neighbor { index: Size, found: Match }

pub spec fn Neighbor.is_measured(self, routes: [Route], route: Route, rules: Rules) -> Bool {
  @index < routes.size
    and @found.square == distance(routes[@index], route, rules)
    and @found.is_reached(routes[@index], route, rules)
}

// Each route has one of these, so it's in exactly one group.
pub type Role = representative | member(Neighbor)

pub fn group(routes: [Route], rules: Rules, limit: Square) -> List<Role> {
  claim result.size == routes.size

  // Every member is within the limit of its representative, and no other one is closer.
  claim every index, role in result {
    if role is :member(of) {
      of.is_measured(routes, routes[index], rules)
        and result[of.index] is :representative
        and distance(routes[of.index], routes[index], rules) <= limit
        and every other in 0..routes.size {
          result[other] is :member(_)
            or distance(routes[other], routes[index], rules) >= of.found.square
        }
    }
  }

  // The same trip never has two representatives.
  claim every later in 0..routes.size {
    every earlier in 0..later {
      if result[earlier] is :representative and result[later] is :representative {
        distance(routes[earlier], routes[later], rules) > limit
      }
    }
  }

  chosen = representatives(routes, rules, limit)
  var roles = List<Role>()
  for index, route in routes {
    invariant roles.size == index
    invariant every at, role in roles { (role is :representative) == chosen.has(at) }
    invariant every at, role in roles {
      if role is :member(of) {
        chosen.has(of.index)
          and of.is_measured(routes, routes[at], rules)
          and of.found.square <= limit
          and every other in chosen {
            distance(routes[other], routes[at], rules) >= of.found.square
          }
      }
    }

    if chosen.has(index) {
      roles.push(:representative)
    } else {
      of = nearest(routes, chosen, route, rules, limit)
        else panic("it was passed over for being near one")
      roles.push(:member(of))
    }
  }

  roles
}

// Takes each route in turn that isn't within the limit of one that was taken before.
fn representatives(routes: [Route], rules: Rules, limit: Square) -> List<Size> {
  claim every index in result { index < routes.size }
  claim every later in result {
    every earlier in result {
      earlier >= later or distance(routes[earlier], routes[later], rules) > limit
    }
  }

  var chosen = List<Size>()
  for index, route in routes {
    invariant every earlier in chosen { earlier < index }

    if nearest(routes, chosen, route, rules, limit) is none { chosen.push(index) }
  }

  chosen
}

// The closest of the candidates that are within the limit. A tie goes to the first.
fn nearest(
  routes: [Route],
  candidates: [Size],
  route: Route,
  rules: Rules,
  limit: Square,
) -> Neighbor? {
  proved require every index in candidates { index < routes.size }
  claim if result is some(best) {
    candidates.has(best.index)
      and best.is_measured(routes, route, rules)
      and best.found.square <= limit
  }

  claim every index in candidates {
    distance(routes[index], route, rules) >= (result?.found.square else limit + 1)
  }

  var best: Neighbor? = none
  for index in candidates {
    to_beat = best?.found.square else limit + 1
    if to_beat == 0 { break }
    if matching.within(routes[index], route, rules, to_beat - 1) is some(found) {
      best = Neighbor { index, found }
    }
  }

  best
}

// The closest of the candidates, however far away they are.
pub fn closest(routes: [Route], candidates: [Size], route: Route, rules: Rules) -> Neighbor? {
  proved require every index in candidates { index < routes.size }
  claim (result is none) == candidates.is_empty()
  claim if result is some(best) {
    candidates.has(best.index)
      and best.is_measured(routes, route, rules)
      and every index in candidates { distance(routes[index], route, rules) >= best.found.square }
  }

  // The distance to a good guess lets the bounds rule out most of the others.
  guess = try candidates.min_by(index => bounds.lower_bound(routes[index], route, rules))
  nearest(routes, candidates, route, rules, matching.measure(routes[guess], route, rules).square)
}

pub data Member { index: Size, found: Match }

// The routes that joined a representative, in the file's order.
pub fn members(roles: [Role], representative: Size) -> List<Member> {
  claim every member in result {
    member.index < roles.size
      and roles[member.index] == :member(Neighbor { index: representative, found: member.found })
  }

  claim every index, role in roles {
    if role is :member(of) and of.index == representative {
      result.any(member => member.index == index)
    }
  }

  var found = List<Member>()
  for index, role in roles {
    if role is :member(of) and of.index == representative {
      found.push(Member { index, found: of.found })
    }
  }

  found
}
