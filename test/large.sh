#!/bin/sh
# Runs the built program, $PROGRAM, on many routes, long routes and the widest coordinates.
set -eu

# 5,000 loops of 200 points: 50 trips, each driven from 100 starts, and half the time backward.
awk 'BEGIN {
  for (route = 0; route < 5000; route++) {
    trip = route % 50; lap = int(route / 50); step = lap % 2 ? -1 : 1
    printf "r%d:", route
    for (i = 0; i <= 200; i++) {
      angle = ((400 + 2 * lap + step * i) % 200) * 6.283185307 / 200
      printf " %d,%d", 300 * trip + 5000 * cos(angle) + lap % 3, 5000 * sin(angle)
    }
    print ""
  }
}' > many
"$PROGRAM" group many --within 10 > out
test "$(sed -n 1p out)" = '5,000 routes within 10: 50 groups, 0 outliers'
test "$(grep -c ': 100 routes around' out)" = 50

# The same laps without their last points, in a file that has carriage returns and no line feed.
sed 's/ [^ ]*$//' many | tr '\n' '\r' > unclosed
"$PROGRAM" group unclosed --within 10 --close 200 > closed
cmp out closed

# A trip of 200,000 points, and the way back.
awk 'BEGIN {
  printf "there:"; for (i = 0; i < 200000; i++) printf " %d,0", 10 * i
  printf "\nback:"; for (i = 199999; i >= 0; i--) printf " %d,3", 10 * i + 4
  print ""
}' > long
"$PROGRAM" compare long there back > out
test "$(sed -n 1p out)" = 'back: 5 (squared 25) from there, reversed'
test "$(wc -l < out)" -eq 200003

# Two loops of 2,000 points. One stray point makes every start fit the leash, so the leash rules
# none of them out.
awk 'BEGIN {
  for (route = 0; route < 2; route++) {
    printf route ? "driven:" : "planned:"
    for (i = 0; i <= 2000; i++) {
      angle = ((route ? 2500 - i : i) % 2000) * 6.283185307 / 2000
      if (route && i == 700) printf " 900000,900000"
      else printf " %d,%d", 10000 * cos(angle), 10000 * sin(angle)
    }
    print ""
  }
}' > stray
"$PROGRAM" compare stray planned driven --within 10 > out
test "$(grep departs out)" = '  departs at point 701, beside point 1801 of planned'

# A loop that stands still for 200,000 points before it sets off.
awk 'BEGIN {
  printf "parked:"; for (i = 0; i < 200000; i++) printf " 0,0"
  print " 90,0 90,90 0,0\nback: 0,0 90,90 90,0 0,0"
}' > parked
"$PROGRAM" compare parked parked back > out
test "$(sed -n 1p out)" = 'back: 0 (squared 0) from parked, reversed'

far=1000000000000000000
printf 'low: -%s,-%s\nhigh: %s,%s\n' $far $far $far $far > corners
"$PROGRAM" group corners --within 2828427124746190097.604 > out
test "$(sed -n 1p out)" = '2 routes within 2828427124746190097.604: 1 group, 0 outliers'
"$PROGRAM" group corners --within 2828427124746190097.603 > out
test "$(sed -n 1p out)" = '2 routes within 2828427124746190097.603: 0 groups, 2 outliers'

# A plan of corners and a drive the other way round it, which each gain the most that --step allows.
cat > most <<END
plan: 0,0 5001,0 5001,5001 0,5001 0,0
van: 5001,5002 5001,1 0,1 0,5002 5001,5002
END
"$PROGRAM" compare most plan van --within 1 --step 1 > out
test "$(sed -n 1p out)" = 'van: 1 (squared 1) from plan, reversed, starting at its point 3'
test "$(sed 1,4d out | cut -d ' ' -f 1 | sort -u | wc -l)" -eq 20004

# One point more is refused at once, though filling the routes before it would take 32 GB.
awk 'BEGIN {
  for (route = 0; route < 100000; route++) printf "r%d: 0,%d 20001,%d\n", route, route, route
  print "glitch: 0,0 20002,0"
}' > glitch
code=0
timeout 10 "$PROGRAM" group glitch --within 1 --step 1 > out 2> err || code=$?
test "$code" = 2
test ! -s out
grep -q '"glitch" would gain more than 20,000 points' err

# The 5,000 loops again, each with one stray fix, which is at every point of a lap in turn.
awk '{
  at = 2 + NR % 200
  $at = "900000,900000"
  if (at == 2) $NF = $at
  print
}' many > spiky
"$PROGRAM" group spiky --within 10 --spike 400 > out
test "$(sed -n 1p out)" = '5,000 routes within 10: 50 groups, 0 outliers'
test "$(grep -c ' moved from (900000,900000) to ' out)" = 5000
test "$(grep -c ': point 1 moved ' out)" = 25

# A trip of 200,000 points across the whole plane, of which all but the ends are spikes.
awk -v far=$far 'BEGIN {
  printf "zig:"; for (i = 0; i < 200000; i++) printf " %s%s,%d", i % 2 ? "-" : "", far, i
  print ""
}' > zigzag
"$PROGRAM" compare zigzag zig zig --spike 2 > out
test "$(grep -c ' moved from ' out)" = 199998
test "$(tail -n 1 out)" = "  zig: point 199999 moved from ($far,199998) to (-$far,199998)"
