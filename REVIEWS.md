# Reviews

## 2027-01-07, at f045066
One bug, which is of speed. No wrong answer and no panic was found.

### What was tried
- About 60,000 small random files, with mixes of all the options, against a slow model that was
  written for this review. They had loops, there-and-back trips, repeated points and many ties.
  Distances, groups, outliers, directions, pairings, the names of added points and the lists of
  spikes all agreed. Of departures, only whether there are any and their rough size were checked.
- Odd names, line endings, UTF-16, joined files, files cut short, a line of 3 million points, the
  report piped back in, a full disk, and the largest and malformed distances.
- Times for large files of rounds, parked vans, repeated laps and stray fixes. Up to four ran at
  once on four cores, so the times below are rough.

### Bug: the same loop twice takes minutes if the van stood still for long
Two identical days, on which the logger ran at the depot for eight hours, a point each second:

    awk 'BEGIN { for (r = 0; r < 2; r++) {
      printf r ? "tue:" : "mon:"
      for (i = 0; i < 28800; i++) printf " 0,0"
      print " 900,0 900,900 0,0"
    } }' > parked.txt
    routes group parked.txt --within 30

- **The right answer** is one group, with `tue: 0 (squared 0) from mon`, in seconds. README.md says
  that similar routes are quick, and warns only of routes that are far apart or all different. Two
  identical loops of the same size that keep moving took 0.1 seconds.
- **The program** gave that answer after 6 minutes, and used 915 MB. It took 4 seconds for 3,600
  parked points, 17 for 7,200 and 80 for 14,400. Under `--same-start`, the 28,800 took 32 seconds.
- Short waits add up: 100 such routes, with 1,800 parked points each, took 2 minutes.
- It's as slow if the position jitters by up to 3. Two drives of a 2,000-point round took a minute
  with 10,000 parked points, and were stopped after 9 minutes with 30,000. Two trips that aren't
  loops took 48 seconds with 30,000.

### For the owner to decide
These follow SPEC.md, the ticket, README.md or NOTES.md, but could hurt a user.

1. **Should `--spike` spare a plan that's drawn by its corners?** `plan: 0,0 1000,0 1000,100 0,0`
   groups with a drive along it, under `--within 50 --step 50`. Add `--spike 250`, and the plan's
   depot is moved to (1000,50), so both are outliers, 1,000 apart. The move is listed. This is
   NOTES.md's first open question, and a sharp corner in the middle of a plan meets the same rule.
2. **Should a good point between two stray ones be moved?** With `--spike 250`,
   `0,0 100,900 200,0 300,900 400,0` has both strays put back, but its good point 3 is thrown to
   (200,900). The route stays an outlier, and departs at the one point that was recorded rightly.
   README.md doesn't give this limit. Likewise, `0,0 900,0 0,0` becomes `900,0 0,0 900,0`.
3. **Should a round whose first fix is stray be put right?** `900,900 100,0 100,100 0,100 0,0`
   stays an outlier under `--close 150 --spike 250`, since it isn't closed and so keeps its ends.
   Two strays in a row also stay, as the ticket asks.
4. **Is the time for outliers acceptable?** 400 rounds of 2,000 points, of which 235 strayed at one
   point, took 1 second with `--spike`. Without it they took 76 seconds, or 5 minutes with
   `--step 10`. 100 rounds that all strayed took 77 seconds. Two loops of 10 and 11 laps of a
   1,000-point circuit were stopped after 150 seconds. Nothing is printed in the meantime.
5. **Should a route be called reversed when its departures go forward?** Against `0,0 10,0 20,0`,
   the route `900,900 10,0 20,0` is "reversed", since that leash is a little shorter. Its departure
   is from the forward pairing, and has a gap that's wider than the distance. A planner could take
   it that the van drove backward. The ticket's cases ask for this answer.
6. **Should `--close` with `--same-start` keep a trip apart from its own reverse?**
   `0,0 100,0 100,100 0,10` is at distance 0 from its reverse under `--same-start`, and at 10 once
   `--close 10` is added, since each is closed at its own first point.
7. **Should these losses give a warning?** A route named `#12`, or one that's joined to the end of a
   comment, is skipped. A file that's cut off inside its last number, or between two points, is read
   as a different route. All exit with 0.
