import ./model { Trip }

// The representative of each of some routes that stand still at places along a line.
fn grouped(places: [Int], limit: Square) -> List<Int> {
  representative_of_each(places.map(x => Route("at {x}", model.points([(x, 0)]))), Rules {}, limit)
}

fn representative_of_each(routes: [Route], rules: Rules, limit: Square) -> List<Int> {
  roles = group(routes, rules, limit)
  List.filled_by(roles.size, index => if roles[index] is :member(of) {
    Int(of.index)
  } else {
    index
  })
}

test "no routes make no groups" { expect grouped([], 25).is_empty() }

test "a route at exactly the distance joins, and one just past it doesn't" {
  expect grouped([0, 5], 25) == [0, 0]
  expect grouped([0, 5], 24) == [0, 1]
}

test "a chain of near routes doesn't stretch a group" {
  expect grouped([0, 4, 8, 12, 16], 25) == [0, 0, 2, 2, 4]
}

test "a route joins the nearest representative, even a later one" {
  expect grouped([0, 5, 6], 25) == [0, 2, 2]
}

test "a route that's halfway between two representatives joins the earlier" {
  expect grouped([0, 8, 4], 25) == [0, 1, 0]
  expect grouped([8, 4, 0], 25) == [0, 0, 2]
}

test "matches the model" (trips: List<Trip>, rules: Rules, drawn_limit: u8) {
  routes = trips.first_items(6).map(trip => trip.route())
  limit = Int(drawn_limit % 32)
  expect representative_of_each(routes, rules, limit) == model.representatives(routes, rules, limit)
}
