// Each leg is filled by itself, and in the same way from either end.
part of filling

// The two sides of a recorded point can be filled apart.
proof fn splits_at(points: [Point], step: Step, at: Int) {
  require 0 <= at < points.size
  decreases points.size
  claim with_cuts(points, step)
    == with_cuts(points[..at + 1], step) + with_cuts(points[at..], step)[1..]

  if at < points.size - 1 { splits_at(points[..points.size - 1], step, at) }
}

proof fn reverses(points: [Point], step: Step) {
  decreases points.size
  claim with_cuts(points.reversed(), step) == with_cuts(points, step).reversed()

  if points.size > 1 {
    (back, rest) = (points.reversed(), points[..points.size - 1])
    last_leg = Leg { from: points[points.size - 2], to: points[points.size - 1] }
    reverses(rest, step)
    splits_at(back, step, 1)
    leg.reverses(last_leg, step)
    prove back[1..] == rest.reversed()
    prove with_cuts(back[..2], step)
      == [last_leg.to] + last_leg.cuts(step).reversed() + [last_leg.from]
  }
}
