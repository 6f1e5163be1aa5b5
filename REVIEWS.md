# Reviews

## 2027-01-07, at f045066
One bug, which is of speed. No wrong answer and no panic was found.

### What was tried
- About 60,000 small random files, with mixes of all the options, against a slow model that was
  written for this review. They had loops, there-and-back trips, repeated points and many ties.
  Distances, groups, outliers, directions, pairings, the names of added points and the lists of
  spikes all agreed. Of departures, only whether there are any and their rough size were checked.
- Odd names, line endings, UTF-16, joined files, files cut short, a line of 3 million points, the
  report piped back in, a full disk, and the largest and malformed distances.
- Times for large files of rounds, parked vans, repeated laps and stray fixes. Up to four ran at
  once on four cores, so the times below are rough.

### Bug: the same loop twice takes minutes if the van stood still for long
Two identical days, on which the logger ran at the depot for eight hours, a point each second:

    awk 'BEGIN { for (r = 0; r < 2; r++) {
      printf r ? "tue:" : "mon:"
      for (i = 0; i < 28800; i++) printf " 0,0"
      print " 900,0 900,900 0,0"
    } }' > parked.txt
    routes group parked.txt --within 30

- **The right answer** is one group, with `tue: 0 (squared 0) from mon`, in seconds. README.md says
  that similar routes are quick, and warns only of routes that are far apart or all different. Two
  identical loops of the same size that keep moving took 0.1 seconds.
- **The program** gave that answer after 6 minutes, and used 915 MB. It took 4 seconds for 3,600
  parked points, 17 for 7,200 and 80 for 14,400. Under `--same-start`, the 28,800 took 32 seconds.
- Short waits add up: 100 such routes, with 1,800 parked points each, took 2 minutes.
- It's as slow if the position jitters by up to 3. Two drives of a 2,000-point round took a minute
  with 10,000 parked points, and were stopped after 9 minutes with 30,000. Two trips that aren't
  loops took 48 seconds with 30,000.

### For the owner to decide
These follow SPEC.md, the ticket, README.md or NOTES.md, but could hurt a user.

1. **Should `--spike` spare a plan that's drawn by its corners?** `plan: 0,0 1000,0 1000,100 0,0`
   groups with a drive along it, under `--within 50 --step 50`. Add `--spike 250`, and the plan's
   depot is moved to (1000,50), so both are outliers, 1,000 apart. The move is listed. This is
   NOTES.md's first open question, and a sharp corner in the middle of a plan meets the same rule.
2. **Should a good point between two stray ones be moved?** With `--spike 250`,
   `0,0 100,900 200,0 300,900 400,0` has both strays put back, but its good point 3 is thrown to
   (200,900). The route stays an outlier, and departs at the one point that was recorded rightly.
   README.md doesn't give this limit. Likewise, `0,0 900,0 0,0` becomes `900,0 0,0 900,0`.
3. **Should a round whose first fix is stray be put right?** `900,900 100,0 100,100 0,100 0,0`
   stays an outlier under `--close 150 --spike 250`, since it isn't closed and so keeps its ends.
   Two strays in a row also stay, as the ticket asks.
4. **Is the time for outliers acceptable?** 400 rounds of 2,000 points, of which 235 strayed at one
   point, took 1 second with `--spike`. Without it they took 76 seconds, or 5 minutes with
   `--step 10`. 100 rounds that all strayed took 77 seconds. Two loops of 10 and 11 laps of a
   1,000-point circuit were stopped after 150 seconds. Nothing is printed in the meantime.
5. **Should a route be called reversed when its departures go forward?** Against `0,0 10,0 20,0`,
   the route `900,900 10,0 20,0` is "reversed", since that leash is a little shorter. Its departure
   is from the forward pairing, and has a gap that's wider than the distance. A planner could take
   it that the van drove backward. The ticket's cases ask for this answer.
6. **Should `--close` with `--same-start` keep a trip apart from its own reverse?**
   `0,0 100,0 100,100 0,10` is at distance 0 from its reverse under `--same-start`, and at 10 once
   `--close 10` is added, since each is closed at its own first point.
7. **Should these losses give a warning?** A route named `#12`, or one that's joined to the end of a
   comment, is skipped. A file that's cut off inside its last number, or between two points, is read
   as a different route. All exit with 0.

## 2027-01-07, second review, at fecf054
Two bugs: one of speed, and a small wrong answer at huge coordinates. No panic and no lost route was
found. The code is as it was in the review above, so that bug is still open.

### What was tried
- Departures and ties, exactly, against a new slow model: each stretch and its widest gap, the
  direction, the start, the count of wide pairs and the total gap. About 76,000 pairs of short
  routes, with strays up to 2 billion away, and 1,700 pairs of up to about 50 points all agreed.
  Strays from 10^12 away didn't always, which is bug 2. These runs used `compare`, without `--close`,
  `--spike` or `--step`.
- Names that look like options or times, names in other scripts, invisible characters, other ways
  to write numbers, repeated options, links, pipes, a folder, and the same file twice. A file that's
  renamed over or removed while it's read gives the old file's answer, and one that's emptied stops
  the run.
- Times for a 2,000-point round against half of it, two laps of it, a shortcut, a denser log and
  other rounds, which took up to 13 seconds. Also 400 drives of 50 rounds, with an outlier, and
  loops of a whole day. Up to four ran at once, so the times are rough.

### Bug 1: one fix at 0,0 makes two days' loops take 15 minutes
Two eight-hour drives of one round, a point each second, in map coordinates. They're identical but
for one fix that the logger wrote as `0,0`:

    awk 'BEGIN { n = 28800; for (r = 0; r < 2; r++) {
      printf r ? "tue:" : "mon:"
      for (i = 0; i <= n; i++) {
        a = i % n * 6.283185307 / n
        if (r && i == 900) printf " 0,0"
        else printf " %d,%d", 500000 + 20000 * cos(a), 5000000 + 20000 * sin(a)
      }
      print ""
    } }' > zero.txt
    routes group zero.txt --within 30

- **The right answer** is two outliers that depart at point 901, in seconds. It took 3 seconds when
  that point was only 300 off the road. README.md gives times like these for "routes that lie far
  apart", but a planner wouldn't take that to mean two drives that share all but one point.
- **The program** gave that answer after 15 minutes, and used 938 MB. It took 16 seconds for 3,600
  points, 48 for 7,200 and 212 for 14,400. With the point 5,400 off the road, it took a minute.
- `--spike 250` brings it to 0.1 seconds, but not if there are two such fixes in a row. That took
  13 minutes with `--spike 250`.
- This is the first review's question 4, but it needs only two routes and one bad fix.

### Bug 2: a huge gap hides the other gaps, so a reversed trip isn't called reversed
    printf 'a: 0,0 10,0\nb: 10,0 5,1000000000000000000 0,0\n' | routes compare - a b

- **The right answer** is "reversed", with both ends at gap 0. Both directions fit the leash, and
  neither has a wide pair, so NOTES.md asks for the least total gap. The program does answer so if
  the stray is at `5,1000000000000000`.
- **The program** pairs them forward, with both ends at gap 10, and doesn't say "reversed". The
  distance is right.
- A pairing within one direction, and the points that a departure is beside, can be off likewise.
  README.md allows these coordinates, but real ones are unlikely to be so large.

### For the owner to decide
These follow README.md or NOTES.md, but could hurt a user. The numbers go on from the list above.

8. **Should a departure take in road that was driven as planned?** If a van makes a detour and soon
   afterward skips part of the plan, one long departure has fewer wide pairs than the two real ones.

       plan: 0,0 100,0 200,0 200,400 250,500 300,400 300,0
       van: 0,0 0,-400 50,-500 100,-400 100,0 200,0 300,0

   `compare --within 10` says that the van "departs at points 2 to 6", though the table under that
   has its points 5 and 6 at gap 0. The widest gap, 806.226, is from the detour to the skipped part.
   With 200 points in each, 148 of the 150 good points between them were called a departure.
9. **Should a loop be said to start elsewhere just because of a stray?** Against
   `0,0 100,0 200,0 200,100 100,100 0,100 0,0`, the same loop with its point 2 at `-900,900` is
   "starting at its point 3", though both left the same depot. In bug 1, the report says "starting
   at its point 21145". That's the shortest leash's start, as question 5 has its direction.
10. **Should a plan and its one drive be shown against each other?** Under `--within 10`, take
    `plan: 0,0 100,0 200,0` and `van: 0,0 100,90 200,0`. If the file also has any repeated trip,
    even one that's 5,000 away, both are shown against that and depart "at every point". The van's
    detour isn't shown.
11. **Should a detour that was driven twice be shown?** Give that plan one good drive and two like
    the van's. The report has "2 groups, 0 outliers", and nothing says where the second group leaves
    the plan. One drive that's exported twice, under two names, hides its detour in the same way.
12. **Should a plan that's listed first keep its drives?** Under `--within 10`, `plan: 0,0 100,0`
    groups with `mon: 0,8 100,8`. Add `tue: 0,12 100,12`, and mon goes to tue, which is nearer. The
    plan is then the outlier, although it was driven within the distance.
