import ./model

// For routes that stand still at places along a line, each outlier and what it's shown against.
fn shown_against(places: [Int], limit: Square) -> List<(Int, Int)> {
  routes = places.map(x => Route("at {x}", model.points([(x, 0)])))
  of(routes, Rules {}, limit).outliers.map(outlier => {
    (places[outlier.index], places[outlier.nearest?.index else panic("there's another route")])
  })
}

test "an outlier is shown against a repeated trip, though another outlier is nearer" {
  expect shown_against([90, 0, 1, 40, 41, 95], 1) == [(90, 40), (95, 40)]
}

test "an outlier that's halfway between two routes is shown against the earlier" {
  expect shown_against([40, 41, 20, 0, 1], 1) == [(20, 40)]
  expect shown_against([40, 20, 0], 1) == [(40, 20), (20, 40), (0, 20)]
}

test "a representative is an outlier if its neighbors all join nearer ones" {
  expect shown_against([0, 5, 6], 25) == [(0, 6)]
}
