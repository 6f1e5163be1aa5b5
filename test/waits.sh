#!/bin/sh
# Runs the built program, $PROGRAM, on vans that stand still for hours. Each run takes under a
# second, and would take minutes if every point of one wait were tried with every point of the other.
set -eu

# The logger was left on at the depot for eight hours, on both days.
awk 'BEGIN {
  for (route = 0; route < 2; route++) {
    printf route ? "tue:" : "mon:"
    for (i = 0; i < 28800; i++) printf " 0,0"
    print " 900,0 900,900 0,0"
  }
}' > parked
timeout 10 "$PROGRAM" group parked --within 30 > out
diff - out <<END
2 routes within 30: 1 group, 0 outliers

Group 1: 2 routes around mon
  tue: 0 (squared 0) from mon
END
