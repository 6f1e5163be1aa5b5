# Notes

## Open questions
SPEC.md leaves these open. Each has the answer that the program takes for now.

- **Is a route that ends near its start a loop?** No, it has to end exactly at its first point.
  A route that nearly closes still matches a true loop wherever that loop starts.
- **Which route represents a group?** The first in the file that isn't within the distance of an
  earlier representative. So a planner can put the planned routes first. This doesn't always give
  the fewest groups.
- **What is an outlier?** A route that's alone in its group. A detour that was driven twice makes
  a group of its own.

## Rules that must always hold
1. The distance is the shortest leash: some pairing fits it, and none fits a shorter one.
2. Every route is in exactly one group, and is within the chosen distance of that group's
   representative, compared as exact squares.
3. A pairing uses every point of both routes, and never steps backward.
4. A quick bounding check never discards a pair that the full comparison would accept.
5. A trip is the same trip when it's driven backward, and a loop when it starts somewhere else.
6. The departures are exactly the stretches where the paired points are too far apart.
