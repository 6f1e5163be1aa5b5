#!/bin/sh
# Runs the built program, $PROGRAM, on two days' drives that differ only by stray fixes. Each run
# takes about a second at most, and would take minutes if every pair that fits the leash were tried.
set -eu

# A round of 28,800 points in map coordinates. On tue, the logger wrote point 901 as 0,0.
awk 'BEGIN {
  for (route = 0; route < 2; route++) {
    printf route ? "tue:" : "mon:"
    for (i = 0; i <= 28800; i++) {
      angle = i % 28800 * 6.283185307 / 28800
      if (route && i == 900) printf " 0,0"
      else printf " %d,%d", 500000 + 20000 * cos(angle), 5000000 + 20000 * sin(angle)
    }
    print ""
  }
}' > zero
timeout 20 "$PROGRAM" group zero --within 30 > out
diff - out <<END
2 routes within 30: 0 groups, 2 outliers

Outliers
  mon: 5004936.867 (squared 25049393037773) from tue
    departs at point 901, beside point 901 of tue
      widest gap 5030807.586, from 901 (519615,5003901) to 901 (0,0)
  tue: 5004936.867 (squared 25049393037773) from mon
    departs at point 901, beside point 901 of mon
      widest gap 5030807.586, from 901 (0,0) to 901 (519615,5003901)
END

# Every mix of where the fixes land, when they come, how many there are in a row and which way tue
# is driven, on a loop and on a trip that stops short. The departure is always just those fixes.
for fix in 0,0 526000,5000000 -1000000000000000000,7; do for first in 901 13001; do
for count in 1 2 20; do for back in 0 1; do for last in 14400 14000; do
  awk -v fix=$fix -v first=$first -v count=$count -v back=$back -v last=$last 'BEGIN {
    for (route = 0; route < 2; route++) {
      printf route ? "tue:" : "mon:"
      for (i = 0; i <= last; i++) {
        angle = (route && back ? last - i : i) % 14400 * 6.283185307 / 14400
        if (route && first <= i + 1 && i + 1 < first + count) printf " %s", fix
        else printf " %d,%d", 500000 + 20000 * cos(angle), 5000000 + 20000 * sin(angle)
      }
      print ""
    }
  }' > drawn
  echo "fix $fix, first $first, count $count, back $back, last $last"
  timeout 20 "$PROGRAM" group drawn --within 30 > out
  test "$(grep -c departs out)" = 2
  test "$(grep -c reversed out)" = $((2 * back))
  points="points $first to $((first + count - 1))"
  if test $count = 1; then points="point $first"; fi
  grep -q "departs at $points, beside .* of mon" out
done; done; done
done; done
