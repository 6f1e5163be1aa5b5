#!/bin/sh
# Runs the built program, $PROGRAM, on loops that have thousands of plausible starts. Each run takes
# a second or two, and would take minutes if the routes were paired from every one of those starts.
set -eu

# Both vans wait at the depot for 3,000 points, while their positions jitter.
awk 'BEGIN {
  seed = 1
  for (route = 0; route < 2; route++) {
    printf route ? "tue: 10000,0" : "mon: 10000,0"
    for (i = 0; i < 3000; i++) {
      seed = (seed * 16807) % 2147483647
      printf " %d,%d", 9990 + seed % 21, int(seed / 21) % 21 - 10
    }
    for (i = 1; i < 2000; i++) {
      angle = i * 6.283185307 / 2000
      printf " %d,%d", 10000 * cos(angle), 10000 * sin(angle) + (route && i == 500 ? 15 : 0)
    }
    print " 10000,0"
  }
}' > depot
timeout 30 "$PROGRAM" compare depot mon tue --within 10 > out
grep -qxF '  departs at point 3501, beside point 3501 of mon' out
