#!/bin/sh
# Runs the built program, $PROGRAM, on loops that have thousands of plausible starts. Each run takes
# a few seconds, and would take minutes if the routes were paired from every one of those starts.
set -eu

# Both vans wait at the depot for 2,000 points, while their positions jitter.
awk 'BEGIN {
  seed = 1
  for (route = 0; route < 2; route++) {
    printf route ? "tue: 10000,0" : "mon: 10000,0"
    for (i = 0; i < 2000; i++) {
      seed = (seed * 16807) % 2147483647
      printf " %d,%d", 9990 + seed % 21, int(seed / 21) % 21 - 10
    }
    for (i = 1; i < 400; i++) {
      angle = i * 6.283185307 / 400
      printf " %d,%d", 10000 * cos(angle), 10000 * sin(angle) + (route && i == 100 ? 15 : 0)
    }
    print " 10000,0"
  }
}' > depot
timeout 30 "$PROGRAM" compare depot mon tue --within 10 > out
grep -qxF '  departs at point 2101, beside point 2101 of mon' out

# A shuttle does 600 laps, and strays on one of them. The other day's stray is on another lap.
awk 'BEGIN {
  for (route = 0; route < 2; route++) {
    printf route ? "tue:" : "mon:"
    for (i = 0; i <= 2400; i++) {
      angle = i % 4 * 6.283185307 / 4
      if (i == (route ? 1802 : 602)) printf " %d,0", route ? -9000 : -5000
      else printf " %d,%d", 1000 * cos(angle), 1000 * sin(angle)
    }
    print ""
  }
}' > laps
timeout 30 "$PROGRAM" compare laps mon tue --within 10 > out
test "$(grep departs out)" = '  departs at point 1803, beside point 603 of mon'

# Two vans that never leave their depots, which are far apart, so every start is about as bad.
awk 'BEGIN {
  seed = 1
  for (route = 0; route < 2; route++) {
    printf route ? "east: 9000,0" : "west: 0,0"
    for (i = 1; i < 1200; i++) {
      seed = (seed * 16807) % 2147483647
      printf " %d,%d", 9000 * route + seed % 21, int(seed / 21) % 21
    }
    print route ? " 9000,0" : " 0,0"
  }
}' > apart
timeout 30 "$PROGRAM" compare apart west east --within 10 > out
test "$(grep departs out)" = '  departs at every point, beside every point of west'

# A plan of a few stops that doesn't close, and a loop of 100,000 points that's nowhere near it.
awk 'BEGIN {
  printf "plan: 0,0 500,0 500,500 0,500 0,90\nvan:"
  for (i = 0; i <= 100000; i++) {
    angle = i % 100000 * 6.283185307 / 100000
    printf " %d,%d", 900000 + 100000 * cos(angle), 100000 * sin(angle)
  }
  print ""
}' > sparse
timeout 30 "$PROGRAM" compare sparse plan van --within 10 > out
test "$(grep departs out)" = '  departs at every point, beside every point of plan'
