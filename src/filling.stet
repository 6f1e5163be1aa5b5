// Fills in the legs of the routes that are to be measured, unless one would grow too much.
import ./geometry { Point }
import ./leg { Leg }
import ./length { Step }
import ./route { Route, with_cuts }

part proofs/filling

const max_gain = 20_000

pub data TooManyPoints { name: Text }

pub fn TooManyPoints.message(self) -> Text {
  most = max_gain.with_commas()
  "the route \"{@name}\" would gain more than {most} points, so try a larger --step"
}

spec fn is_over_the_limit(route: Route, step: Step) -> Bool {
  with_cuts(route.points, step).size > route.points.size + 20_000
}

pub fn fill(edit routes: [Route], step: Step) {
  spec before = old routes
  claim fails == any route in before { is_over_the_limit(route, step) }
  claim every at, route in before {
    if is_over_the_limit(route, step)
        and every earlier in 0..at { not is_over_the_limit(before[earlier], step) } {
      fails TooManyPoints { name } and name == route.name
    }
  }

  claim if succeeds {
    every at, route in before {
      routes[at].name == route.name and routes[at].points == with_cuts(route.points, step)
    }
  }

  // All are counted before any is filled, so that a refusal never waits for that time or memory.
  if routes.first_where(route => gain(route, step) > max_gain) is some(route) {
    fail TooManyPoints { name: route.name }
  }

  for edit route in routes { route = route.filled(step) }
}

// How many points filling would add. A few of the longest legs would overflow an Int.
fn gain(route: Route, step: Step) -> i128 {
  claim result == with_cuts(route.points, step).size - route.points.size

  var total: i128 = 0
  for at in 1..route.points.size {
    total += Leg { from: route.points[at - 1], to: route.points[at] }.parts(step) - 1
  }

  total
}

// A trip gains the same points when it's driven backward.
pub proof fn when_driven_backward(route: Route, back: Route, step: Step) {
  require back.points == route.points.reversed()
  claim back.filled(step).points == route.filled(step).points.reversed()

  reverses(route.points, step)
}

// A loop gains the same points when it starts at another of its recorded points.
pub proof fn when_started_elsewhere(route: Route, moved: Route, step: Step, start: Size) {
  spec last = route.points.size - 1
  spec filled = route.filled(step).points
  spec skipped = with_cuts(route.points[..start + 1], step).size - 1

  require route.points[0] == route.points[last] and start < last
  require moved.points == route.points[start..last] + route.points[..start + 1]

  claim 0 <= skipped < filled.size - 1
  claim moved.filled(step).points == filled[skipped..filled.size - 1] + filled[..skipped + 1]

  splits_at(route.points, step, start)
  splits_at(moved.points, step, last - start)
}
