#!/bin/sh
# Runs the built program, $PROGRAM, on two days' drives that differ only by stray fixes. Each run
# takes about a second at most, and would take minutes if every pair that fits the leash were tried.
set -eu

# A round of 28,800 points in map coordinates. On tue, the logger wrote point 901 as 0,0.
awk 'BEGIN {
  for (route = 0; route < 2; route++) {
    printf route ? "tue:" : "mon:"
    for (i = 0; i <= 28800; i++) {
      angle = i % 28800 * 6.283185307 / 28800
      if (route && i == 900) printf " 0,0"
      else printf " %d,%d", 500000 + 20000 * cos(angle), 5000000 + 20000 * sin(angle)
    }
    print ""
  }
}' > zero
timeout 10 "$PROGRAM" group zero --within 30 > out
diff - out <<END
2 routes within 30: 0 groups, 2 outliers

Outliers
  mon: 5004936.867 (squared 25049393037773) from tue
    departs at point 901, beside point 901 of tue
      widest gap 5030807.586, from 901 (519615,5003901) to 901 (0,0)
  tue: 5004936.867 (squared 25049393037773) from mon
    departs at point 901, beside point 901 of mon
      widest gap 5030807.586, from 901 (0,0) to 901 (519615,5003901)
END
