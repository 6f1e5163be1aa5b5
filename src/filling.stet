// Fills in the legs of the routes that are to be measured, unless one would grow too much.
import ./leg { Leg }
import ./length { Step }
import ./route { Route }

const max_gain = 20_000

pub data TooManyPoints { name: Text }

pub fn TooManyPoints.message(self) -> Text {
  "the route \"{@name}\" would gain more than {max_gain.with_commas()} points, so try a larger --step"
}

pub fn fill(edit routes: [Route], step: Step) {
  // All are counted before any is filled, so that a refusal never waits for that time or memory.
  if routes.first_where(route => gain(route, step) > max_gain) is some(route) {
    fail TooManyPoints { name: route.name }
  }

  for edit route in routes { route = route.filled(step) }
}

// How many points filling would add. A few of the longest legs would overflow an Int.
fn gain(route: Route, step: Step) -> i128 {
  var total: i128 = 0
  for at in 1..route.points.size {
    total += Leg { from: route.points[at - 1], to: route.points[at] }.parts(step) - 1
  }

  total
}
