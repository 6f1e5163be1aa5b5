// What the group command lists: the repeated trips, and then each outlier beside its nearest one.
import ./geometry { Square }
import ./grouping { Member, Neighbor, Role, is_in_file_order }
import ./matching { Rules }
import ./route { Route }
import ./same_trip

pub data Group { representative: Size, members: List<Member> }

// `nearest` is the route that it's shown against.
pub data Outlier { index: Size, nearest: Neighbor? }

pub data Listing { groups: List<Group>, outliers: List<Outlier> }

spec fn times_in_groups(groups: [Group], index: Size) -> Int {
  groups.count(group => group.representative == index)
    + groups.sum(group => group.members.count(member => member.index == index))
}

// The group has members, and each has its true distance, which is within the tolerance.
pub spec fn Group.is_within(self, routes: [Route], rules: Rules, tolerance: Square) -> Bool {
  @representative < routes.size and @members.size > 0 and every member in @members {
    member.index < routes.size
      and member.found.square <= tolerance
      and Neighbor { index: @representative, found: member.found }.is_measured(
        routes,
        routes[member.index],
        rules,
      )
  }
}

pub spec fn Group.agrees_with(self, roles: [Role]) -> Bool {
  roles.get(@representative) is some(:representative) and every member in @members {
    roles.get(member.index) == Role.member(Neighbor { index: @representative, found: member.found })
  }
}

// An outlier is shown against a repeated trip, or if there's none, against any other route.
spec fn may_be_shown_against(groups: [Group], outlier: Size, other: Size) -> Bool {
  if groups.is_empty() {
    other != outlier
  } else {
    any group in groups { group.representative == other }
  }
}

// It's shown against the nearest route that it may be, with its true distance from that one.
pub spec fn Outlier.has_nearest(self, groups: [Group], routes: [Route], rules: Rules) -> Bool {
  if @index >= routes.size { return false }
  nearest = @nearest else return routes.size == 1
  nearest.is_measured(routes, routes[@index], rules)
    and may_be_shown_against(groups, @index, nearest.index)
    and every other in 0..routes.size {
      if may_be_shown_against(groups, @index, other) {
        nearest.beats(other, routes, routes[@index], rules)
      }
    }
}

pub fn of(routes: [Route], rules: Rules, tolerance: Square) -> Listing {
  // Every route is listed exactly once.
  claim every index in 0..routes.size {
    times_in_groups(result.groups, index) + result.outliers.count(outlier => outlier.index == index)
      == 1
  }

  claim every group in result.groups { group.is_within(routes, rules, tolerance) }
  claim every outlier in result.outliers { outlier.has_nearest(result.groups, routes, rules) }

  // No route is called an outlier of a trip that it's within the tolerance of.
  claim every outlier in result.outliers {
    if outlier.nearest is some(nearest) { nearest.found.square > tolerance }
  }

  // These are the groups that `grouping` chose, so its claims hold of them too.
  spec chosen = grouping.group(routes, rules, tolerance)
  claim every group in result.groups { group.agrees_with(chosen) }
  claim every outlier in result.outliers { chosen.get(outlier.index) is some(:representative) }

  (groups, alone) = groups_and_rest(grouping.group(routes, rules, tolerance))
  prove every index in alone {
    every other in 0..routes.size {
      if may_be_shown_against(groups, index, other) {
        matching.distance(routes[other], routes[index], rules) > tolerance
      }
    }
  } by {
    same_trip.in_either_order(routes[other], routes[index], rules)
  }

  Listing { groups, outliers: alone.map(index => outlier(routes, groups, index, rules)) }
}

// The groups that have members, and the representatives that have none.
fn groups_and_rest(roles: [Role]) -> (List<Group>, List<Size>) {
  proved require every role in roles {
    if role is :member(of) { roles.get(of.index) is some(:representative) }
  }

  claim every at in 0..roles.size { times_in_groups(result.0, at) + result.1.count_of(at) == 1 }
  claim every group in result.0 { group.members.size > 0 and group.agrees_with(roles) }
  claim every at in result.1 {
    roles.get(at) is some(:representative)
      and every group in result.0 { group.representative != at }
  }

  claim is_in_file_order(result.0.map(group => group.representative), roles.size)

  var groups = List<Group>(), alone = List<Size>()
  for index, role in roles {
    invariant every at in 0..roles.size {
      leader = if roles[at] is :member(of) { of.index } else { at }
      times_in_groups(groups, at) + alone.count_of(at) == if leader < index { 1 } else { 0 }
    }

    invariant every group in groups { group.representative < index }

    if role is :member(_) { continue }
    members = grouping.members(roles, index)
    if members.is_empty() {
      alone.push(index)
    } else {
      groups.push(Group { representative: index, members })
    }
  }

  (groups, alone)
}

fn outlier(routes: [Route], groups: [Group], index: Size, rules: Rules) -> Outlier {
  proved require index < routes.size
  proved require is_in_file_order(groups.map(group => group.representative), routes.size)
  claim result.index == index and result.has_nearest(groups, routes, rules)

  candidates = if groups.is_empty() {
    all_but(index, routes.size)
  } else {
    groups.map(group => group.representative)
  }

  Outlier { index, nearest: grouping.closest(routes, candidates, routes[index], rules) }
}

fn all_but(index: Size, count: Size) -> List<Size> {
  require index < count
  claim is_in_file_order(result, count) and result.size == count - 1
  claim every other in 0..count { result.has(other) == (other != index) }

  var all = List.filled_by(count, other => Size(other))
  all.remove(index)
  all
}
