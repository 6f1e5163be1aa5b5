# Notes

## Open questions
None.

## Rules that must always hold
1. Every line that's neither blank nor a comment is read as one route, or the run stops and names
   the line.
2. The distance is the shortest leash: some pairing fits it, and none fits a shorter one. So a quick
   bounding check never discards a pair that the full comparison would accept.
3. A trip is the same trip when it's driven backward, and a loop when it starts at another of its
   recorded points. Each then gains the same points from `--step`.
4. Every route is in exactly one group, and is within the chosen distance of that group's
   representative, compared as exact squares.
5. A pairing uses every point of both routes, and never steps backward.
6. A huge gap never hides the other gaps when a pairing is chosen.
7. The departures are exactly the stretches where the paired points are too far apart, and no
   other direction or start would have fewer such pairs.
8. Two loops whose first points are within the `--within` distance are never said to start
   elsewhere, if starting from those, in the reported direction, needs no longer a leash.
9. With `--close`, `--spike` and `--step`, every answer is the one that making their edits in the
   file would give, in that order, apart from the list of spikes and the names of points.
10. Only spikes are moved, and each one is listed exactly once. A loop of two points has none.
11. With `--step`, two routes that follow exactly the same lines, in order, are at most half the
    step plus 1.5 apart, however sparsely they were recorded. With `--spike`, those are the lines
    that are left once the spikes are moved.

## Other rules

### The file and its mistakes
- Names are case-sensitive and can't repeat. They may have spaces, but no control characters.
- In the check for joined routes, a whole number may have a sign and be of any size, and a tab
  counts as a space.
- Several byte-order marks at a line's start are all ignored, as is one after its leading spaces.
- The first mistake in a file stops the run, and nothing is printed but the error. A file with no
  routes isn't a mistake.
- `compare` exits with 0 whether or not the routes are the same trip.

### Groups and outliers
- A route at exactly the chosen distance is within it. That goes for its two ends and `--close` too.
- Taking the representatives in the file's order doesn't always give the fewest groups.
- A route joins the nearest representative even if that comes later in the file. A tie goes to the
  earlier one, and so does a tie for what an outlier is shown against.
- An outlier may be near another group's member, since only the representatives are measured
  against.
- Groups, members and outliers are listed in the file's order.

### Direction, start and pairing
- Of the pairings on the shortest leash, the one printed goes the same way as the departures if it
  can. Then it has the fewest pairs over the chosen distance, and then the least total gap. The pair
  that two loops begin and end with counts once.
- That choice, over all starts, gives the direction. Rule 8 may then hold two loops to their first
  points, and the best pairing from those is printed.
- If both directions are as good, the route isn't called reversed. So it never is if either route
  has the same points both ways, as a there-and-back trip does. Of starts that are as good, the one
  nearest the other route's start is used.

### Departures and the names of points
- Departures have their own pairing, which has no leash and the fewest pairs over the chosen
  distance. So a departure's widest gap can be more than the distance, and its pairs can differ from
  the printed ones.
- A departure that spans the start of two loops is one stretch, and is listed first. Under
  `--same-start` the start is also an end, so leaving it and coming back are two stretches.
- Recorded points are numbered from 1 as the file has them. A loop's last point is its point 1
  again, and a stretch of a loop such as "points 7 to 2" runs on through point 1.
- An added point's name follows the file's order, even when its route is matched reversed. A stretch
  takes in the added points between its ends, and "every point" takes in all of them.

### `--spike`
- A point at exactly the `--spike` distance from a neighbor isn't a spike. Two neighbors at exactly
  that distance from each other are within it.
- A spike at a loop's point 1 is judged with the last numbered point as the one before it, under
  `--same-start` too. It's moved at both ends, so the loop stays closed, and is listed as point 1.
  Once `--close` has closed a route, its first and last recorded points can be spikes.

### `--step`
- Legs are measured between recorded points, and are cut once. So rounding can leave two neighbors a
  little more than the step apart. An added point stays even if it rounds onto its neighbor.
- The points on a leg that `--close` added count toward the limit, but the closing point doesn't.
- Of the routes that would gain too many points, the first in the file is named, whichever `compare`
  was given first. A mistake in the file, or an unknown route name, is reported ahead of that.
